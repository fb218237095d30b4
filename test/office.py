#!/usr/bin/env python3
"""Keeps 100 first screens open in a busy office of 400, and times every call.

Each hour of ten working days has 40 meetings of four, and everyone has an open poll of ten people.
The argument is how many seconds the screens stay open. slow/office.sh asks for a minute.
"""
import random
import statistics
import sys
import time
from concurrent.futures import ThreadPoolExecutor
from datetime import datetime, timedelta, timezone

from harness import ADMIN_EMAIL, PASSWORD, Client, invitation_codes, running_server

MEMBERS = 400
OPEN_SCREENS = 100
REFRESH_SECONDS = 2
MOST_SECONDS = 1
SERVER_CORES = 4


class Member(Client):
    def __init__(self, email):
        super().__init__()
        self.sign_in(email)

    def seconds_for(self, export, **arguments):
        began = time.monotonic()
        self.call(export, **arguments)
        return time.monotonic() - began

    def start_poll(self, starts, required, optional=()):
        invitees = [{"user_id": it.id, "is_required": it in required} for it in [*required, *optional]]
        proposal = {
            "details": {"subject": "Planning", "place": "", "note": ""},
            "minutes": 60,
            "starts": starts,
            "is_organizer_required": True,
            "invitees": invitees,
        }
        return self.call("polls/create", proposal=proposal)

    def answer(self, poll_id, start, answer="yes"):
        self.call("answers/set", time={"poll_id": poll_id, "start": start}, answer=answer)


def in_parallel(work, items, threads=8):
    with ThreadPoolExecutor(threads) as pool:
        return list(pool.map(work, items))


def hire():
    admin = Member(ADMIN_EMAIL)
    for i in range(MEMBERS):
        admin.call("people/invite", name=f"Member {i}", email=f"member{i}@example.com", role="member")

    def sign_in(i):
        member = Member(f"member{i}@example.com")
        member.id = admin.call("directory/search", typed=f"Member {i}")[0]["id"]
        return member

    codes = invitation_codes(MEMBERS)
    in_parallel(lambda code: Client().call("reset/set_password", code=code, password=PASSWORD), codes, 4)
    return in_parallel(sign_in, range(MEMBERS), 4)


def working_hours():
    today = datetime.now(timezone.utc).replace(hour=0, minute=0, second=0, microsecond=0)
    monday = today + timedelta(days=7 - today.weekday())
    days = [monday + timedelta(days=day) for day in range(12) if day % 7 < 5]
    return [(day + timedelta(hours=hour)).isoformat() for day in days for hour in range(9, 17)]


def book_meetings(members, start):
    people = random.Random(f"hour {working_hours().index(start)}").sample(members, 160)
    for at in range(0, len(people), 4):
        organizer, *guests = people[at : at + 4]
        poll_id = organizer.start_poll([start], guests)
        for guest in guests:
            guest.answer(poll_id, start)
        organizer.call("closing/close", seen=organizer.call("poll_page/get", id=poll_id)["times"][0]["plan"])


def open_poll(members, organizer):
    rng = random.Random(members.index(organizer))
    organizer.starts = rng.sample(working_hours(), 8)
    guests = rng.sample([it for it in members if it is not organizer], 9)
    organizer.poll_id = organizer.start_poll(organizer.starts, guests[:3], guests[3:])
    for guest in rng.sample(guests, 4):
        for start in rng.sample(organizer.starts, 4):
            guest.answer(organizer.poll_id, start)


def fill_office():
    members = hire()
    in_parallel(lambda start: book_meetings(members, start), working_hours())
    in_parallel(lambda member: open_poll(members, member), members)
    return members


def check_each_query(members):
    """Any screen may be left open, so the server has to keep up with 100 of each query that one follows."""
    share = REFRESH_SECONDS * SERVER_CORES / OPEN_SCREENS
    queries = {
        "overview/current": lambda member: {},
        "poll_page/get": lambda member: {"id": member.poll_id},
        "agenda/mine": lambda member: {},
        "archive/list": lambda member: {},
        "directory/search": lambda member: {"typed": ""},
    }
    usual = {
        export: round(statistics.median(it.seconds_for(export, **arguments(it)) for it in members[:25]), 4)
        for export, arguments in queries.items()
    }
    print(usual)
    assert [export for export, seconds in usual.items() if seconds > share] == [], usual


def check_open_screens(members, seconds):
    """The screens all refresh at the same moment, which is the worst that they can do."""
    began = time.monotonic()

    def at_each_refresh(work):
        waits = []
        for due in range(0, seconds, REFRESH_SECONDS):
            time.sleep(max(0, began + due - time.monotonic()))
            waits.append(work())
        return waits

    def answer_a_time():
        member = random.choice(members)
        member.answer(member.poll_id, random.choice(member.starts), random.choice(["yes", "no"]))
        return member.seconds_for("poll_page/get", id=member.poll_id)

    screens = [lambda it=it: it.seconds_for("overview/current") for it in members[:OPEN_SCREENS]]
    waits = sorted(sum(in_parallel(at_each_refresh, [*screens, answer_a_time], OPEN_SCREENS + 1), []))
    print(f"{len(waits)} calls: half within {waits[len(waits) // 2]:.3f} s, and all within {waits[-1]:.3f} s")
    assert waits[-1] < MOST_SECONDS


def main():
    with running_server("data"):
        members = fill_office()
        check_each_query(members)
        check_open_screens(members, seconds=int(sys.argv[1]) if len(sys.argv) > 1 else 10)


if __name__ == "__main__":
    main()
