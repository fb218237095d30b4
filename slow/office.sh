#!/bin/sh
# Runs test/office.py with its screens open for a whole minute. Run `stet build` first.
project=$(cd "$(dirname "$0")/.." && pwd) && folder=$(mktemp -d) && cd "$folder" || exit
trap 'rm -rf "$folder"' EXIT
PROGRAM=${PROGRAM:-$project/tmp/main} PORT=${PORT:-8090} "$project/test/office.py" 60
