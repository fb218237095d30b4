# Accord

Accord is a web app for finding a time to meet. Busy people often say yes to the same afternoon in several polls, so its polls know about each other.

An organizer proposes times, and marks each guest as required or optional. The guests answer yes, if necessary or no. Accord ranks the times, and warns when one would take another poll's last workable time. Closing a poll books its meeting, and suspends those people's clashing answers in other polls until that meeting is canceled.

Until a meeting begins, guests can join it or drop out, and its organizer can change the guests, or search for a new time and move it there. Everyone has a calendar of what they've promised, in their own time zone. They get mail when a poll needs them, when their meeting changes, and when someone else's booking takes their poll's last workable time.

Anyone can join the site, unless share/joining.stet says otherwise. Members can see each other's names and invite each other to polls. Staff invite and disable members. Admins give roles, and can demote or disable each other. NOTES.md has the detailed rules.

## Try it
Run this command in the project's folder. It serves the app at http://127.0.0.1:8081, and prints each mail instead of sending it.

    stet run --watch

Open that address in an ordinary window for Ann, and in a private window for Bo.

1. **They join.** In Ann's window, press "Create an account". Enter ann@example.com, the name Ann and a password, and press "Join". Copy the code that the terminal prints under "Your code to join", and press "Join" again. Do the same for Bo, with bo@example.com.
2. **Ann starts a poll.** She presses "New poll", and gives it the subject Talk. Under "Who" she types Bo and presses Enter. She clicks 10:00 AM on a day that's still to come, and presses "Send poll".
3. **Bo starts one that competes.** He does the same with the subject Panel, invites Ann, and proposes the same time.
4. **Each accepts the other's time.** Under "Polls", Ann opens Panel and Bo opens Talk, and both press "Yes". Then each opens their own poll. Ann's warns her, "This would take the last workable time from Panel."
5. **Booking Talk suspends their answers in Panel.** Ann presses "Book", and then "Book it anyway". In Bo's window, both answers now read "Yes, suspended", and the time is ruled out.
6. **Canceling it restores them.** Ann presses "Cancel meeting", and then "Yes, cancel it". Both answers read "Yes" again, and Bo can book Panel.

src/example.tests plays those steps.

## Two limits
Nobody is shown the subject, place or guest list of a poll they aren't part of. But polls affect each other, so:
- **Accepting a time tells that poll's guests whether you're booked or needed elsewhere then,** as a shared calendar would. Someone whose colleagues all accept a time can work out which of them are in a hidden meeting, though never what it's about. A move's warnings also tell whether you'd still be booked at such a time once the meeting has left it. The server also answers slightly more slowly if someone you've invited has a hidden poll at those hours, which thousands of timed requests can detect.
- **A warning may be missing or needless, to keep a meeting hidden.** Say that another poll needs Bo at noon or at three, he hasn't answered it, and a meeting that you can't see has him at three. You get no warning as you book him at noon, though that takes the other poll's last time.

## Known faults
These have been found, and left as they are.

Answers and times:
- A move can book someone on an old yes. If Bo accepts Tuesday and Wednesday, and Tuesday is booked, he can't take Wednesday back. The organizer can later start a search and move him there at once.
- A guest whose yes was suspended when the poll closed has no Decline button.
- The ranking asks whether a time harms other polls, and not how many, so one that harms three can come before one that harms one.
- When the clocks go back, two different times can both read "1:30 AM". Typing a time that the clocks skip gets a false message about someone else's change.
- A calendar that's left open stays on the week that it was opened in.
- In a poll's editor, "Back to the poll" leaves changed details unsaved, and doesn't ask.

Mail:
- The mail that someone is booked is given up after three days of outage, or at once if their mailbox is full.
- After an outage, some mail comes though it's out of date, as about a time that has been removed or a meeting that's over.
- Canceling a meeting and booking another with the same subject gives mails that don't say which is which. A guest gets "Canceled: Talk" and "Booked: Talk", in either order, and has to follow their links to tell.
- A guest who left a ruled-out time unanswered isn't mailed about new times, even if the poll now waits for them.
- An organizer isn't told that their last time is gone if the guest was booked elsewhere first, and accepted that time afterward.
- An organizer whose account is enabled again isn't told that a guest canceled their meeting meanwhile.

A member could also do these things on purpose:
- They can take a name that looks like someone else's, as with a hair space, a Cyrillic letter or Turkish capitals, or call themselves "you". Nobody can take a name back from an impostor, even a disabled one.
- They can put line breaks in their name, and so open the app's mail with a paragraph and a link of their own.
- They can send an organizer any amount of mail, by booking and canceling a meeting at that poll's last time again and again.
- With several others, they can slow a guest's first screen to seconds, by inviting them to hundreds of the largest polls.

## What's proved
`stet prove` proves these for every input.

- **A meeting is one that its people agreed to.** A poll only closes, and a meeting only moves, on one of its own times that is still to come and that everyone required has accepted. That books exactly the guests who accepted it and are free. Nobody is booked twice at once, or newly booked while disabled, and a meeting that has begun keeps its time and its people unless it's canceled.
- **Only the right person changes a poll.** Nobody answers, joins or drops out for anyone else. Only the organizer changes the rest, except that a poll's people can cancel it while its organizer is disabled.
- **An answer is suspended exactly while another poll's meeting books its owner then.** Canceling a meeting restores exactly the answers that it alone had suspended, and keeps the time that it had.
- **The reply for a poll's page is right** about the answers, where each time stands and the warnings. Warnings go by what the reader may know, so one can disagree with the other poll's own page.
- **Closing, joining and moving find exactly the polls whose last workable time they take.** The explanation for an organizer who isn't part of that meeting's poll is always the same fixed words.
- **A poll's page is refused to anyone who isn't one of its guests,** and so are the functions that look up its subject, guest list or meeting for someone. The first screen, the calendar and the archive only list the caller's own polls. Most of a poll's page depends on hidden polls only through the answers that they suspend, or would still suspend after a move. A warning about a hidden poll only comes if one of its guests has accepted that time in the reader's poll. "Two limits" says what those give away.

The rules in src/rules.stet are proved of every mutation, including any that's added later. The other claims, some of which aren't listed here, stand beside the code that they're about.

The proofs take the word of Stet's store for what it saves and finds, and of its sign-in for who is calling and who is disabled. They say nothing of a call that panics. They go by what's saved, so someone has *accepted* a time if their saved answer is yes or "if necessary". They don't cover rows that another release saved.

## What's checked at run time
- Each change is checked to see that only staff set someone else's name, and that nobody gets a name that someone else has.
- When a new release starts, it checks that just the closed polls have meetings, that each meeting agrees with its poll, and that nobody is booked twice.

## What's only tested
Everything else is only tested, including these things:
- The answer that's saved is the one that was given, and a poll is saved as its organizer filled it in. A poll keeps its organizer, its subject and at least one time, and the limits hold.
- A valid request goes through from end to end, and one from a screen that's out of date is refused. Long runs of changes are compared with a plain model in src/plans.tests.
- Exports other than a poll's page read the store as their real caller, and nothing else gives away a hidden poll, such as the order of the warnings, a count, a refusal or a mail. Scenes are played twice with different secrets, and outsiders' replies are compared. How long a reply takes does depend on hidden polls.
- The ranking is in the right order, though it's proved that its function puts a time that could be booked first. A poll's page has the right meeting, and the first screen, the calendar and the archive have the right times and states, and leave nothing out.
- The right people are mailed, once and in the right words, and mail is dropped or outlasts an outage as NOTES.md says.
- The page shows what the server sent, names are compared and found rightly, and Enter invites the right person.
- Races, crashes and lost replies leave the data right.
- The largest polls are answered in time (test/largest.py), and so is an office of 400 with 100 first screens open (test/office.py, and slow/office.sh for a whole minute).

## Working on it
Run `stet test` for the tests, which need Node 22.15 or later and Chromium, and add `--scripts` for those in test/. After changing a saved type, run `stet accept`. `stet release` writes the server, with the page in it, to out/.

Start reading with src/poll.stet and share/turnout.stet. Then read src/state.stet and its parts, which are rules, access, bookings, timetable, competition and stranding. src/letters.stet has what each mail says, and src/notices.stet sends it. src/losses.stet, src/secrecy.stet and src/proofs/ are only for proofs. The other files in src/ mostly export what the screens in site/src/ call.

The page uses Stet's look, data table, combobox, dialog, toasts, tooltips, avatars and icons. It leaves out these parts:
- It doesn't use MultiSelect, since Backspace there removes the last chip, and each guest needs a row with room for Required and Optional.
- The weekly calendar isn't a data table, since its blocks are placed by the minute and not in cells.
- It has no tabs or menus, since each view has an address of its own, and a poll's heading has at most three actions.

## Putting it online
Stet's support for web pages is experimental, so the page may have bugs that come from the toolchain.

**At a public address, turn joining off:** set `anyone_may_join` to false in share/joining.stet, and have staff invite people. Otherwise any stranger can join, read every member's name, and invite them to polls, which mails them and which they can't leave. A stranger can also pose as a colleague by a similar name, such as one with a Cyrillic A, and be invited in their place. The daily limit on mail is for each account, so many accounts together can flood someone's mailbox and archive, and make their screens slow.

For a hosting service, run `stet release --verify --target x86_64-linux-gnu` and then `stet deploy docker`, which adds a Dockerfile and out/backup. Ship everything in out/, and give it these settings.
- HOST=0.0.0.0 serves other machines, and PORT is 8080 by default. HOSTS lists the names that people call it by, separated by commas, such as notes.example.com or a router's nas.lan or nas.fritz.box. The server refuses any other, apart from an address or a local name such as localhost.
- STET_BEHIND_PROXY=https says that a proxy in front of it handles TLS. With no proxy, as on a local network, set it to `none`. Passwords and cookies then travel unencrypted.
- DATA is the folder that it saves in, which has to be on a disk that lasts. After the first start, set DATA_THERE=1, so that it won't start empty if that disk is missing. Back it up with `out/backup --from FOLDER --to NEW_FOLDER`, and never with cp.
- ADMIN_EMAIL and ADMIN_PASSWORD add an admin. Use an address that's yours, since its mail can reset the password. If no admin can sign in, a new address adds another.
- SMTP is the mail relay's HOST:PORT, and SMTP_LOGIN is user:password@HOST if it needs a login. MAIL_FROM is the sender's address, and SITE_URL is where a mail's links lead.
