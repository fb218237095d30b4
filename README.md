# Accord

Meeting polls that know about each other. An organizer proposes times and marks people as required or optional, and they answer yes, if necessary or no. Accord ranks the times, and warns when one would take away another poll's last workable option. Closing a poll books its meeting and suspends those people's clashing answers elsewhere, until that meeting is canceled. Until it begins, guests can join or drop out, and its organizer can change the guests, or search for a new time and move it there. Each person also gets a calendar of what they've promised, in their own time zone, and mail when a poll needs them, their meeting changes, or someone else's booking takes their poll's last workable time.

    stet run --watch    # serves it at http://127.0.0.1:8081, and prints its mail, such as your code to join
    stet test           # needs Node 22.15 or later, and Chromium
    stet prove
    stet release        # writes the server, with the page in it, to out/

Anyone can join, unless share/joining.stet says otherwise, and members can see each other's names and invite each other to polls. Staff invite and disable members. Admins give roles, and can demote or disable each other. A poll won't book someone who is disabled, and if its organizer is, its people can cancel it. NOTES.md has the rules.

## Two limits
Nobody is shown the subject, place or guest list of a poll they aren't part of. But polls affect each other, so:
- **Accepting a time tells that poll's guests whether you're booked or needed elsewhere then,** as a shared calendar would. Someone whose colleagues all accept a time can work out which of them are in a hidden meeting, though never what it's about. A move's warnings also tell whether you'd still be booked at such a time once the meeting has left it. The server also answers slightly more slowly if someone you've invited has a hidden poll at those hours, which thousands of timed requests can detect.
- **A warning may be missing or needless, to keep a meeting hidden.** Say that another poll needs Bo at noon or at three, he hasn't answered it, and a meeting that you can't see has him at three. You get no warning as you book him at noon, though that takes the other poll's last time.

## Known faults
Reviews found these, and they've been left as they are.

Answers and times:
- A move can book someone on an old yes, which they couldn't take back while the poll was closed.
- A guest whose yes was suspended when the poll closed has no Decline button.
- The ranking asks whether a time harms other polls, and not how many, so one that harms three can come before one that harms one.
- When the clocks go back, two times can read the same. Typing a time that they skip gets a false message about someone else's change.
- A calendar that's left open stays on the week that it was opened in.
- "Back to the poll" leaves changed details unsaved, and doesn't ask.

Mail:
- The mail that someone is booked is given up after three days of outage, or at once if their mailbox is full.
- After an outage, some mail comes though it's out of date, as about a time that has been removed or a meeting that's over.
- A guest who left a ruled-out time unanswered isn't mailed about new times.
- An organizer isn't told that their last time is gone if the guest was booked first and accepted afterward. Nor, once enabled again, that a guest canceled their meeting meanwhile.

What a member could do on purpose:
- Take a name that looks like someone else's, as with a hair space, a Cyrillic letter or Turkish capitals, or be called "you". Nobody can take a name back from an impostor, even a disabled one.
- Put line breaks in their name, and so open the app's mail with a paragraph and a link of their own.
- Send an organizer any amount of mail, by taking their poll's last time again and again.
- With several others, slow a guest's first screen by inviting them to hundreds of the largest polls.

## What's proved
The proofs take the word of Stet's store for what it saves and finds, and of its sign-in for who is calling and who is disabled. They say nothing of a call that panics.

They also go by what's saved. Someone has *accepted* a time if their saved answer is yes or "if necessary". It's only tested that the answer which is saved is the one that they gave, and that a poll is saved with the times and required people that its organizer chose.

**Of every mutation,** including any that's added later (src/rules.stet):
- A poll only closes, and a meeting only moves, if the time is one of the poll's own, is still to come, and has been accepted by everyone who is required. Those people are all booked, and nobody is booked for a time that they didn't accept.
- Nobody gets booked for a time while their account is disabled, whether by closing, joining or moving.
- While a meeting stands, everyone in it is still a guest who accepts its time, everyone who is required is in it, and it isn't empty. Nobody is booked for two meetings that overlap. Both are true of an empty store, and no change makes them false.
- A meeting only loses its time by being canceled or moved. It only moves during a search for a new time, and moving ends the search. Starting a search, or ending it without a move, changes nobody's booking.
- While a meeting keeps its time, people only join it by their own call, and only leave it by their own call or by being removed from the poll.
- Once a meeting has begun, its time and its people don't change unless it's canceled.
- Canceling a meeting saves the time that it had, which stays until its poll is reopened or deleted. Canceling an open poll saves none.
- A poll's length never changes. Its times, guests and answers only change while it's open, or its meeting is still to come. Once it's booked, its other times and a guest's answers for them only change during a search.
- Only its organizer changes a poll's details, guests or times, closes, reopens or deletes it, or searches or moves its meeting.
- Nobody else cancels it either, unless its organizer is disabled. Even then, only a guest cancels an open poll, and only someone who is booked cancels a meeting, before it's over.
- Nobody answers for anyone else. Someone else's answer is only removed along with its time, its guest or its poll.

**Of closing, moving, joining and canceling** (src/closing.stet, src/moving.stet, src/attending.stet, src/canceling.stet and src/bookings.stet):
- Closing books exactly the guests, required or optional, who accepted that time and are still free.
- Closing's check of a time passes exactly when an open poll offers it, it's still to come, and it would book at least one person, everyone who is required, and nobody who is disabled.
- A move books whomever closing on the new time would, so it can leave out an optional guest who was in the meeting. It has the same check, for a search's times other than the booked one. The meeting's own hours count as free.
- Joining leaves someone booked with a yes, and declining or dropping out leaves them out with a no. Joining's check of the person passes exactly when they aren't in the meeting, have none that overlaps it, and aren't disabled.
- Whoever may cancel is only ever refused by the check that their screen is up to date. That check is only tested.
- After a meeting is canceled, an answer is still suspended exactly if another meeting was suspending it, and nothing that anyone said has changed.
- Where a canceled meeting's time was saved, the replies for its page and for its row in the archive give that time (src/poll_page.stet and src/archive.stet).

**Of the mail about a poll's last time** (src/stranding.stet and src/notices.stet):
- Closing, joining and moving find exactly the open polls whose pages showed a workable time and now show none, and who organizes each. That step never refuses the booking, and can't edit a poll or a meeting.
- The explanation of what took the time is the same fixed words for everyone who isn't part of that meeting's poll.

The rest is only tested: that the mail has that explanation, is sent once, skips an organizer who did it themselves, and is dropped once it's out of date.

**Of a mail that gives only a lost time** (src/access.stet): the search for a meeting that its reader still has then finds one exactly when they're booked for that start. That the mail says so, with the right subject, is only tested.

**Of the reply that a poll's page is drawn from** (src/poll_page.stet, src/ranking.stet and src/losses.stet):
- It lists every guest, and says exactly which of them are disabled.
- It has all the times of an open poll, and in a search all but the booked one. Each has its saved hours, answers and required people. An answer is suspended exactly when it's a yes or an "if necessary", and another poll's meeting books its owner at an overlapping time. Whether the time is agreed, waiting, ruled out or past follows from those.
- A workable time has a warning exactly when booking those who have accepted it so far would take another open poll's last workable time, or the last that it could already close on. A move's warnings allow for the time that it frees.
- Warnings go by what the reader may know. A meeting whose poll they're part of counts for everyone in it, and a hidden one only where it suspends an answer. So a warning can disagree with the other poll's own page, and with the mail to its organizer.
- Until the poll's meeting begins, it offers joining to just the guests who aren't in that meeting, with exactly the warnings for booking them alone.
- Until a meeting begins, its list of guests who haven't answered for that time is exact. That the reply has the meeting at all, with the right time and people, is only tested.
- The function that ranks times gives just the workable ones. If the poll could close on any, it puts one of those first.

**Of what's hidden** (src/access.stet and src/secrecy.stet):
- The functions that look up a poll, its guest list, its meeting or its subject for someone only do so for one of its guests. A poll's page is refused to anyone else, in the same words as if it didn't exist.
- The first screen, the calendar and the archive only list the caller's own polls, and a warning on a poll's page only links to one of those.
- Most of a poll's page tells nothing about hidden polls, except which answers they suspend in the reader's own. That's proved of its guests, who is disabled, the answers, where each time stands, the meeting, a canceled meeting's time, the offer to cancel, the warnings about joining, and the warnings that name a poll. During a search, it may also tell which answers they'd still suspend once the meeting has moved.
- A warning about a hidden poll only comes if one of its guests has accepted that time in the reader's poll.

So a suspended answer and an unnamed warning do depend on hidden polls, as the brief requires. "Two limits", above, says what they give away.

## What's checked at run time
- Only staff set someone else's name, and nobody gets a name that someone else has.
- The proofs about mutations don't cover rows that another release saved. When a new release starts, it checks that just the closed polls have meetings, that each meeting agrees with its poll, and that nobody is booked twice.

## What's only tested
- That nothing else in a reply gives away the subject, place or guest list of someone else's poll, such as the order of the warnings, a count on the first screen or a mutation's refusal. Scenes are played twice, with different subjects, guests or people booked, and outsiders' replies are compared. How long a reply takes does depend on hidden polls.
- That the other exports, and any that are added later, read the store as their real caller.
- That a valid request to close, cancel, join, drop out, change guests, search or move goes through from end to end, and that closing, joining and moving are refused if their warnings have changed. Long runs of changes are compared with a plain model (src/plans.tests).
- That a search counts toward the 50 open polls, and that a move which is cut short by a crash saves all or nothing.
- The rest of the ranking's order, and that a poll's page and the first screen get the ranked times.
- That the first screen, the calendar and the archive give the right times and states, and leave nothing out, such as a search or a meeting that someone has yet to answer for.
- That a poll keeps its organizer, its subject and at least one time.
- Which names count as the same, and finding people by name.
- Whom Enter invites, that it's never someone else when a guest's whole name is typed, and that a new poll isn't sent with a name left in the field.
- Apart from the above, who is mailed, what a mail says, that it tells nobody of a poll they aren't part of, what outlasts an outage, and the daily limit.
- Races, crashes, lost replies, and screens that are out of date.
- That the largest polls, meetings and searches are answered in time (test/largest.py).
- That an office of 400 is answered within a second with 100 first screens open. test/office.py tries that for ten seconds, and slow/office.sh for a minute.
- Whom a refusal to close names, and that the page offers Cancel to just those who may.
- What the page shows.

## Reading the code
Start with src/poll.stet and share/turnout.stet, and then src/state.stet and its parts: rules, bookings, access and stranding. src/losses.stet, src/secrecy.stet and src/proofs/ are only for proofs. The other files in src/ mostly export what the screens in site/src/ call. After changing a saved type, run `stet accept`.

The page uses Stet's look, data table, combobox, dialog, toasts, tooltips, avatars and icons. It leaves out these parts:
- MultiSelect, since Backspace there removes the last chip, and each guest needs a row with room for Required and Optional.
- The data table for the weekly calendar, whose blocks are placed by the minute and not in cells.
- Tabs and menus, since each view has an address of its own, and a poll's heading has at most three actions.

## Putting it online
Stet's pages are experimental, and `stet doc KNOWN.pages` lists their known bugs.

**At a public address, turn joining off:** set `anyone_may_join` to false in share/joining.stet, and have staff invite people. Otherwise any stranger can join, read every member's name, and invite them to polls, which mails them and which they can't leave. A stranger can also pose as a colleague by a similar name, such as one with a Cyrillic A, and be invited in their place. The daily limit on mail is for each account, so many accounts together can flood someone's mailbox and archive, and make their screens slow.

For a hosting service, run `stet release --verify --target x86_64-linux-gnu` and then `stet deploy docker`, which adds a Dockerfile and out/backup. Ship everything in out/, and give it these settings. `stet doc DEPLOY BACKUPS` has the rest.
- HOST=0.0.0.0 serves other machines, and PORT is 8080 by default. HOSTS lists the names that people call it by, separated by commas, such as notes.example.com or a router's nas.lan or nas.fritz.box. The server refuses any other, apart from an address or a local name such as localhost.
- STET_BEHIND_PROXY=https says that a proxy in front of it handles TLS. With no proxy, as on a local network, set it to `none`. Passwords and cookies then travel unencrypted.
- DATA is the folder that it saves in, which has to be on a disk that lasts. After the first start, set DATA_THERE=1, so that it won't start empty if that disk is missing. Back it up with `out/backup --from FOLDER --to NEW_FOLDER`, and never with cp.
- ADMIN_EMAIL and ADMIN_PASSWORD add an admin. Use an address that's yours, since its mail can reset the password. If no admin can sign in, a new address adds another.
- SMTP is the mail relay's HOST:PORT, and SMTP_LOGIN is user:password@HOST if it needs a login. MAIL_FROM is the sender's address, and SITE_URL is where a mail's links lead.
