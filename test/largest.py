#!/usr/bin/env python3
"""Gives the built server the most that one organizer may ask of it, and reads every screen's data.

That's 50 open polls, each with 50 people and the same 30 times, so that all of them compete.
They're tried again on a day that's full of the shortest meetings. A meeting of 50 is changed, and
then canceled by a guest. Another is left, joined and moved. Then 50 searches for a new time compete
with 50 open polls. A booking, a joining and a move each take the last time of 200 polls.
Last, an office of 2,000 gets the longest search for a name that fits in a request.
"""
from datetime import datetime, timedelta, timezone

from harness import ADMIN_EMAIL, PASSWORD, Client, invitation_codes, mailed, running_server

# A call holds up the others on its core. The slowest here needs a small part of this.
MOST_SECONDS = 5

# One browser signs in as each person in turn.
browser = Client(MOST_SECONDS)
call, sign_in = browser.call, browser.sign_in


def largest_proposal():
    for i in range(49):
        call("people/invite", name=f"Guest {i}", email=f"guest{i}@example.com", role="member")

    tomorrow = datetime.now(timezone.utc).replace(second=0, microsecond=0) + timedelta(days=1)
    guests = call("directory/search", typed="")
    return {
        "details": {"subject": "é" * 120, "place": "é" * 200, "note": "é" * 2000},
        "minutes": 720,
        "starts": [(tomorrow + timedelta(minutes=i)).isoformat() for i in range(30)],
        "is_organizer_required": True,
        "invitees": [{"user_id": guest["id"], "is_required": False} for guest in guests],
    }


def check_polls():
    proposal = largest_proposal()
    ids = [call("polls/create", proposal=proposal) for _ in range(50)]

    page = call("poll_page/get", id=ids[0])
    assert len(page["guests"]) == 50
    assert [len(it["plan"]["warnings"]) for it in page["times"]] == [49] * 30
    assert len(call("agenda/mine")) == 50 * 30
    assert [it["workable_times"] for it in call("overview/current")["polls"]] == [30] * 50

    call("closing/close", seen=page["times"][0]["plan"])
    assert [it["workable_times"] for it in call("overview/current")["polls"]] == [0] * 49


def check_polls_on_a_full_day():
    proposal = largest_proposal()
    first = datetime.fromisoformat(proposal["starts"][0]) - timedelta(hours=12)
    for i in range(288):
        start = (first + timedelta(minutes=5 * i)).isoformat()
        brief = {"minutes": 5, "starts": [start], "invitees": [proposal["invitees"][i % 49]]}
        page = call("poll_page/get", id=call("polls/create", proposal=proposal | brief))
        call("closing/close", seen=page["times"][0]["plan"])

    ids = [call("polls/create", proposal=proposal) for _ in range(50)]
    assert [it["workable_times"] for it in call("overview/current")["polls"]] == [0] * 50
    assert len(call("poll_page/get", id=ids[0])["times"]) == 30
    assert len(call("agenda/mine")) == 50 * 30 + 288
    assert call("archive/list") == []


def emails_of_guests():
    """Has each guest choose a password first."""
    for code in invitation_codes(49):
        call("reset/set_password", code=code, password=PASSWORD)

    return [f"guest{i}@example.com" for i in range(49)]


def check_meeting():
    proposal = largest_proposal()
    id = call("polls/create", proposal=proposal)
    guest_emails = emails_of_guests()
    for email in guest_emails:
        sign_in(email)
        call("answers/set", time={"poll_id": id, "start": proposal["starts"][0]}, answer="yes")

    last_guest_id = call("poll_page/get", id=id)["my_id"]
    sign_in(ADMIN_EMAIL)
    call("closing/close", seen=call("poll_page/get", id=id)["times"][0]["plan"])
    moved = proposal["details"] | {"place": "ü" * 200}
    call("organizing/update_details", id=id, change={"was": proposal["details"], "now": moved})
    mailed("Place: ü{200}", 49)

    call("people/set_role", id=last_guest_id, role="admin")
    sign_in(guest_emails[-1])
    page = call("poll_page/get", id=id)
    call("people/set_disabled", id=page["organizer_id"], is_disabled=True)
    call("canceling/cancel", seen=page["stage"])
    mailed("Guest 48 has canceled", 48)


def check_changed_plans():
    proposal = largest_proposal()
    id = call("polls/create", proposal=proposal)
    guest_emails = emails_of_guests()
    for email in guest_emails:
        sign_in(email)
        for start in proposal["starts"][:2]:
            call("answers/set", time={"poll_id": id, "start": start}, answer="yes")

    sign_in(ADMIN_EMAIL)
    call("closing/close", seen=call("poll_page/get", id=id)["times"][0]["plan"])
    call("moving/start_search", id=id)
    mailed("still stands", 49)

    sign_in(guest_emails[0])
    stage = call("poll_page/get", id=id)["stage"]
    call("attending/drop_out", seen=stage)
    call("attending/decline", seen=stage)
    call("attending/join", seen=call("poll_page/get", id=id)["joining"])

    sign_in(ADMIN_EMAIL)
    call("moving/move", seen=call("poll_page/get", id=id)["times"][0]["plan"])
    mailed("booked for its new time", 49)
    invitee = proposal["invitees"][0]
    call("organizing/set_required", id=id, invitee=invitee | {"is_required": True})
    call("organizing/remove_guest", id=id, person_id=invitee["user_id"])
    call("organizing/invite", id=id, invitee=invitee)
    assert len(call("poll_page/get", id=id)["booking"]["attendees"]) == 49


def check_searches_for_a_time():
    proposal = largest_proposal()
    guest_email = emails_of_guests()[0]
    first = datetime.fromisoformat(proposal["starts"][0])
    for i in range(50):
        starts = proposal["starts"][:29] + [(first + timedelta(days=i + 1)).isoformat()]
        id = call("polls/create", proposal=proposal | {"starts": starts})
        call("closing/close", seen=call("poll_page/get", id=id)["times"][-1]["plan"])
        call("moving/start_search", id=id)

    sign_in(guest_email)
    everyone = [{"user_id": it["id"], "is_required": True} for it in call("directory/search", typed="")]
    for _ in range(50):
        call("polls/create", proposal=proposal | {"invitees": everyone})

    call("attending/join", seen=call("poll_page/get", id=id)["joining"])
    sign_in(ADMIN_EMAIL)
    current = call("overview/current")
    assert (len(current["polls"]), len(current["meetings"])) == (100, 50)
    assert len(call("agenda/mine")) == 50 * 30
    page = call("poll_page/get", id=id)
    assert [len(it["plan"]["warnings"]) for it in page["times"]] == [50] * 29
    call("moving/move", seen=page["times"][0]["plan"])


def check_stranded_polls():
    proposal = largest_proposal()
    guest_emails = emails_of_guests()
    elsewhere = (datetime.fromisoformat(proposal["starts"][0]) + timedelta(days=2)).isoformat()
    both = {"starts": [proposal["starts"][0], elsewhere], "is_organizer_required": False}
    id = call("polls/create", proposal=proposal | both)
    admin_id = call("poll_page/get", id=id)["my_id"]
    for start in both["starts"]:
        call("answers/set", time={"poll_id": id, "start": start}, answer="yes")

    rival_ids = []
    for email in guest_emails[:4]:
        sign_in(email)
        call("answers/set", time={"poll_id": id, "start": proposal["starts"][0]}, answer="yes")
        everyone = [{"user_id": it["id"], "is_required": it["id"] == admin_id} for it in call("directory/search", typed="")]
        changes = {"invitees": everyone, "is_organizer_required": False}
        rival_ids += [call("polls/create", proposal=proposal | changes) for _ in range(50)]

    # Only each poll's latest time is workable, so that all of the others are looked at.
    sign_in(ADMIN_EMAIL)
    for rival_id in rival_ids:
        call("answers/set", time={"poll_id": rival_id, "start": proposal["starts"][-1]}, answer="yes")
        call("answers/decline_rest", id=rival_id, starts=proposal["starts"])

    call("closing/close", seen=call("poll_page/get", id=id)["times"][0]["plan"])
    mailed("has booked a time for .*, which took its last one", 200)
    call("attending/drop_out", seen=call("poll_page/get", id=id)["stage"])
    call("attending/join", seen=call("poll_page/get", id=id)["joining"])
    mailed("has joined .*, which took its last one", 200)
    for _ in range(2):
        call("moving/start_search", id=id)
        call("moving/move", seen=call("poll_page/get", id=id)["times"][0]["plan"])
    mailed("has moved .*, which took its last one", 200)
    call("canceling/cancel", seen=call("poll_page/get", id=id)["stage"])


def check_search():
    for i in range(2000):
        call("people/invite", name=f"Member {i}", email=f"member{i}@example.com", role="member")

    assert call("directory/search", typed="member 1")[0]["name"] == "Member 1"
    assert call("directory/search", typed="É" * 330_000) == []


for check in [
    check_polls,
    check_polls_on_a_full_day,
    check_meeting,
    check_changed_plans,
    check_searches_for_a_time,
    check_stranded_polls,
    check_search,
]:
    with running_server(check.__name__):
        sign_in(ADMIN_EMAIL)
        check()
