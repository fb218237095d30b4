# Accord

Meeting polls that know about each other. An organizer proposes times and marks people as required or optional, and they answer yes, if necessary or no. Accord ranks the times, and warns when one would take away another poll's last workable option. Closing a poll books its meeting and suspends those people's clashing answers elsewhere, until that meeting is canceled. Each person also gets a calendar of what they've promised, in their own time zone, and mail when a poll needs them.

    stet run --watch    # serves it at http://127.0.0.1:8081, and prints its mail, such as your code to join
    stet test           # needs Node 22.15 or later, and Chromium
    stet prove
    stet release        # writes the server, with the page in it, to out/

Anyone can join, unless share/joining.stet says otherwise, and members can see each other's names and invite each other to polls. Staff invite and disable members. Admins give roles, and can demote or disable each other. NOTES.md has the rules, and the questions that the brief left open.

## What's proved
Of every mutation, including any that's added later (src/rules.stet):
- A poll only closes on one of its own times that's still to come, and that every required person has accepted. All of them are booked, and nobody is booked for a time that they didn't accept.
- Nobody is booked for a meeting that overlaps one that they already have.
- Only its organizer changes a poll's details, guests or times, or closes or cancels it.
- Nobody answers for anyone else. Someone else's answer is only removed along with its time, its guest or its poll.

Of the functions that queries and mutations rely on (src/bookings.stet and src/access.stet):
- An answer counts as suspended exactly when it's a yes or an "if necessary", and its owner has a meeting that overlaps it.
- After a meeting is canceled, an answer is still suspended exactly if another meeting was suspending it, and nothing that anyone said has changed.
- A saved subject can only be read on behalf of one of that poll's guests.

That those functions are given the right poll and the real caller is only tested. The proofs take the word of Stet's store for what it saves and finds.

## What's only tested
- That no reply gives away the subject or guest list of someone else's poll. A scene is played twice with different secrets, and outsiders' replies are compared.
- That a poll can be closed when it should be, and that optional people who accepted are booked too.
- The ranking and the warnings. The warnings are also compared with a plain model, on generated polls.
- Races, crashes, lost replies, screens that are out of date, mail, and the largest polls (test/largest.py).
- What the page shows.

## Reading the code
Start with src/poll.stet and share/turnout.stet, and then src/state.stet and its parts: rules, bookings and access. The other files in src/ mostly export what the screens in site/src/ call. After changing a saved type, run `stet accept`.

The page uses Stet's look, data table, combobox, dialog, toasts, tooltips, avatars and icons. It leaves out these parts:
- MultiSelect, since Backspace there removes the last chip, and each guest needs a row with room for Required and Optional.
- The data table for the weekly calendar, whose blocks are placed by the minute and not in cells.
- Tabs and menus, since each view has an address of its own, and a poll has at most three actions.

## Putting it online
Stet's pages are experimental, and `stet doc KNOWN.pages` lists their known bugs.

For a hosting service, run `stet release --verify --target x86_64-linux-gnu` and then `stet deploy docker`, which adds a Dockerfile and out/backup. Ship everything in out/, and give it these settings. `stet doc DEPLOY BACKUPS` has the rest.
- HOST=0.0.0.0 serves other machines, and PORT is 8080 by default. HOSTS lists the names that people call it by, separated by commas, such as notes.example.com or a router's nas.lan or nas.fritz.box. The server refuses any other, apart from an address or a local name such as localhost.
- STET_BEHIND_PROXY=https says that a proxy in front of it handles TLS. With no proxy, as on a local network, set it to `none`. Passwords and cookies then travel unencrypted.
- DATA is the folder that it saves in, which has to be on a disk that lasts. After the first start, set DATA_THERE=1, so that it won't start empty if that disk is missing. Back it up with `out/backup --from FOLDER --to NEW_FOLDER`, and never with cp.
- ADMIN_EMAIL and ADMIN_PASSWORD add an admin. Use an address that's yours, since its mail can reset the password. If no admin can sign in, a new address adds another.
- SMTP is the mail relay's HOST:PORT, and SMTP_LOGIN is user:password@HOST if it needs a login. MAIL_FROM is the sender's address, and SITE_URL is where a mail's links lead.
