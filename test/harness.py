"""What the scripts here share: starting the built server, calling it, and reading its mail.

This has no #! line, so `stet test --scripts` doesn't run it by itself.
"""
import contextlib
import http.client
import json
import os
import re
import subprocess
import time
import uuid

ADMIN_EMAIL = "admin@example.com"
PASSWORD = "a-password"
LOG = "server.log"


class Client:
    """One browser, which keeps its cookie. A call fails if it's refused or takes too long."""

    def __init__(self, most_seconds=60):
        self.cookie = ""
        self.most_seconds = most_seconds

    def call(self, export, **arguments):
        headers = {"content-type": "application/json", "cookie": self.cookie, "idempotency-key": uuid.uuid4().hex}
        connection = http.client.HTTPConnection("127.0.0.1", int(os.environ["PORT"]), timeout=60)
        began = time.monotonic()
        with contextlib.closing(connection):
            connection.request("POST", f"/_calls/{export}", json.dumps(arguments), headers)
            reply = connection.getresponse()
            body = reply.read()
        took = time.monotonic() - began
        assert reply.status == 200, (export, reply.status, body)
        assert took < self.most_seconds, (export, took)
        self.cookie = reply.getheader("set-cookie", self.cookie).split(";")[0]
        return json.loads(body)

    def sign_in(self, email):
        self.call("account/sign_in", email=email, password=PASSWORD)


@contextlib.contextmanager
def running_server(data_folder):
    """Runs $PROGRAM on $PORT with one admin, and has it print its mail to the log."""
    settings = {
        "DATA": os.path.abspath(data_folder),
        "SMTP": "log",
        "ADMIN_EMAIL": ADMIN_EMAIL,
        "ADMIN_PASSWORD": PASSWORD,
    }
    with open(LOG, "w") as log:
        server = subprocess.Popen([os.environ["PROGRAM"]], env=os.environ | settings, stdout=log, stderr=log)
        try:
            wait_until_started()
            yield
        finally:
            server.terminate()
            server.wait()


def wait_until_started():
    for _ in range(300):
        try:
            return Client().sign_in(ADMIN_EMAIL)
        except ConnectionRefusedError:
            time.sleep(0.1)
    raise SystemExit("The server didn't start.")


def mailed(pattern, count):
    """Waits until the mail in the server's log has this many matches, and returns them."""
    for _ in range(600):
        with open(LOG, encoding="utf-8", errors="replace") as log:
            found = re.findall(pattern, log.read())
        if len(found) >= count:
            break
        time.sleep(0.1)
    assert len(found) == count, (pattern, len(found))
    return found


def invitation_codes(count):
    return mailed(r"/reset#(\w+)", count)
