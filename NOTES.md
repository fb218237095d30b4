# Notes

## Rules that always hold
Who may see and do what:
- A visitor can only join, sign in or reset a password. Anyone who is signed in can look people up by
  name, start a poll, and invite anyone who isn't disabled. They're then its organizer.
- A poll's guests, who include its organizer, see its subject and guest list, and while it's open or
  its meeting has a search for a new time, its times and everyone's answers. Until a meeting begins,
  they also see who has yet to answer for its time.
- Nobody learns the subject, place or guest list of a poll they aren't part of, from a page, a mail or a
  refusal. That goes for staff and admins too, even one who disabled its organizer.
- A meeting only shows to outsiders through the answers that it suspends, even in their warnings.
- Only its organizer changes a poll, other than by answering, joining or dropping out, with one
  exception. While the organizer is disabled, anyone who is booked for its meeting may cancel that until
  it's over, and any guest may cancel the poll if it's still open. Being staff or an admin adds nothing
  to that.
- Nobody answers, joins or drops out for anyone else.
- Typing a guest's whole name and Enter never invites someone else.

Meetings:
- A poll only closes, and a meeting only moves, on one of the poll's own times that hasn't begun, and
  never on one that a required person refused, hasn't answered or has since booked.
- Nobody is booked for a time that they didn't accept, or for two meetings at once. Closing, joining
  and moving never book someone whose account is disabled.
- While a meeting stands, everyone in it is still a guest who accepts its time, everyone who is required
  is in it, and it isn't empty.
- A poll's length never changes. Its times and answers only change while it's open or during a search,
  apart from joining, declining and dropping out. Its guests only change while it's open or its
  meeting is still to come.
- Once a meeting has begun, its time and its people never change, unless it's canceled.
- A search never costs a meeting its time. Its people stay booked throughout, and a move happens whole
  or not at all.
- A yes or an "if necessary" is suspended exactly while another poll's meeting books its owner at an
  overlapping time. So canceling a meeting restores exactly the answers that it alone had suspended.
- A canceled meeting shows the time that it had, on its page and in the archive, until it's reopened.

Mail:
- An organizer is mailed once each time that someone else's booking takes their open poll's last
  workable time, unless the mail is out of date or they're disabled.
- That mail never stops or changes a booking, and never names a meeting that its reader isn't part of.
- A mail that gives only a lost time says so if its reader has another meeting starting then.

## Other rules
Limits:
- A poll has up to 30 times and 50 people, and keeps its organizer and at least one time. Its meeting
  lasts from 5 minutes to 12 hours. Times start on a whole minute, within the next five years.
- Someone can organize up to 50 open polls at once, and a search counts as one.
- In one day (UTC), someone can send 100 invitations to one person, and 5,000 in all. A mail about new
  times, a reopened poll, changed details, a search or joining counts as one, even if it's then dropped,
  and a change that would pass the limit is refused. No other mail counts, or is stopped by the limit.
- In an office of 400 with 100 first screens open, a first screen or a poll's page comes within a second.

Names and inviting:
- Guests are picked by name, so a name is refused if it differs from someone else's only in capitals,
  width, the amount of space between its words, or characters that Unicode says to ignore. Most
  characters that don't show are refused too, which rules out some emoji, but spaces and line breaks
  aren't. Names that only look alike count as different.
- Looking someone up gives up to 60 people. Whoever has just the name that was typed is first.
- Enter on the whole name of someone who is already in the poll, in any capitals or spacing, says so and
  leaves the field as it is. That includes the organizer and disabled guests. Another match can still
  be chosen by a click or the arrow keys.
- Enter on anyone else's whole name invites them, even if the matches come later, unless the field has
  been changed by then. Enter on part of a name only picks someone who is already on offer. A disabled
  member who isn't in the poll counts as nobody, so their name is only part of someone else's.
- A new poll isn't sent while "Invite someone" holds anything but spaces.

Answers:
- Proposing a time is the organizer's own yes to it, unless they've made themselves optional.
- An answer can be changed until the poll closes, the search ends or that time begins, but it can't be
  left blank again. Removing a time or a guest removes their answers. A guest can't leave a poll.
- Back-to-back meetings don't clash.
- A yes that's given while its owner is booked is kept, and is suspended from the start. Until they
  answer, the time shows as waiting for them.

Ranking and warnings:
- A time is workable before everyone has answered: until it passes, or a required person refuses it or
  is booked then, or nobody is left who could come.
- Workable times are ranked by these, in order: everyone required has accepted; most people can come;
  fewest required people said "if necessary"; fewest optional people did; no warning about a last
  workable time; no milder warning; earliest. How many polls a time would harm doesn't count.
- The milder warning is for taking a poll's last time that it could already close on.
- A warning goes by who has accepted so far, and every guest sees warnings. Someone who is booked and
  hasn't answered counts as booked only for a reader who is part of that meeting's poll, so two guests
  may see different warnings.
- A warning never stops an organizer, but closing, joining or moving is refused once if the warnings or
  the people who would be booked have changed since they were shown.

Closing and canceling:
- The organizer may close on any time that everyone required has accepted. One who can't wait for
  someone's answer can make them optional.
- Closing books everyone, required or optional, whose yes or "if necessary" for that time still stands.
- A poll's details can be changed at any time.
- An open poll can be canceled too, and a meeting until it's over. A canceled poll can be reopened with
  its answers, or deleted for everyone.

Who comes to a meeting, until it begins:
- An optional guest can drop out, which makes their answer no and frees them. A required guest is told
  to ask the organizer, and a required organizer to make themselves optional.
- A guest who isn't booked can join, which makes their answer yes, unless they have a meeting that
  overlaps. They first see the warnings for booking just themselves. Nobody joins automatically.
- Declining makes a guest's answer no. The server takes it from any guest who isn't booked, but the page
  only offers it to one who hasn't answered for the meeting's time.
- A meeting's page lists a guest who hasn't answered for its time under "Not answered yet". Once it has
  begun, they're under "Not coming".
- The organizer can invite optional guests, make anyone optional, make someone who is booked required,
  and remove a guest, which frees them.

Moving a meeting, until it begins:
- The organizer can start a search for a new time. It ends when the meeting moves, begins or is
  canceled, or when they keep its time. Its answers are kept, as are those for a time that was left.
- During a search, the poll's other times are added, removed, answered and ranked as in an open poll.
  The booked time can't be removed, is one of the poll's 30, and is only answered by joining, declining
  or dropping out.
- The first screen and the calendar show both the meeting and the search. No other poll is warned about
  a search, since it has a time.
- A meeting can move to another of its times exactly when the poll could close on it, were the meeting
  canceled. That books whomever closing would, so it brings back someone who dropped out but accepts the
  new time.
- A move's warnings compare other polls as they are now with how they'd be afterward, so the time that
  it frees counts, except where another meeting would still suspend the answer.

Disabled accounts:
- A disabled account stays in its polls and meetings, and its answers still count, so the first screen
  may still say "Ready to book". One whose invitation is withdrawn stays too, as "(deleted account)".
- A poll's page and its editor mark each disabled guest. A canceled poll's page names only its
  organizer, so it marks nobody else.
- Closing or moving is refused if it would book a disabled guest, even an optional one or one who is
  booked already. The refusal names the first and says to remove them, as the organizer's page does in
  place of its Book button. A time that couldn't be booked anyway is refused for that other reason.
- While its organizer is disabled, a poll's page offers Cancel to just those who may, and says why.
  That includes a guest who joins the meeting meanwhile.
- Mail to a disabled account is dropped, whatever it tells of.

Screens:
- A day is shown with its year unless that's the current one.
- An open first screen is brought up to date every two seconds, and the other screens after each save.
- A poll moves to someone's archive when it's canceled, its meeting is over or doesn't include them,
  or all of its times have passed. In that last case its organizer still sees it, and can add more.
  A meeting that doesn't include them stays on their first screen during a search, and also until it
  begins if they've never answered for its time.
- The archive dates a meeting by its time. A poll that has no meeting is dated by its last time, and so
  is one that was canceled while open, or by a release that didn't save the meeting's time.

## Mail
Only these are mailed about a poll. A mail names whoever did what it tells of, and they aren't mailed
themselves. It links to the poll, and doesn't give its times. It's written as it's sent, and is dropped
unless its reader is still a guest and the last column holds then. Nothing else counts as out of date.

| When | Who is mailed | Sent only while |
|-|-|-|
| Someone is invited to an open poll | That guest | The poll is open |
| Someone is invited to a meeting | That guest, who is told that the time is already booked | The meeting hasn't begun |
| A time is added | Guests who had answered all the rest | The poll is open or searching |
| The poll closes, or its meeting moves | Its guests, who are told if that was without them | It has a meeting |
| The subject, place or note of a meeting that isn't over changes | Those who are booked, with the subject and any place | The reader is booked |
| Someone joins or drops out | The organizer | That hasn't been undone |
| A search starts | The guests, who are told that the meeting still stands | The search is on |
| The poll or its meeting is canceled | Its guests | It's canceled |
| The poll is reopened | Its guests | It's open |

- **Lost bookings** are an exception. Someone who loses a booked time to a canceling, a move or their
  removal is told, unless that poll has booked them for that time again. After a removal, or where the
  table would drop the mail, it gives only the lost time, in UTC. If another poll books them for the
  same start as it's sent, it says "earlier booking for" in place of "meeting on", and names the meeting
  that they're still booked for.
- **A poll's last time** is the other.
  - Closing, joining and moving count as booking, and the times count as that poll's own page shows
    them. So one that waits for an answer is still workable, whatever the warning said. Nothing is sent
    for a search, or when an answer, an edit or the clock ends the last time.
  - The mail links to the poll. It names the meeting, its organizer and whoever booked, joined or moved
    it, but only if the reader is part of that meeting's poll when it's sent. Otherwise it names nobody,
    and doesn't say which of those three happened.
  - It's dropped once the poll has a workable time again or is no longer open, even if that doesn't last.
    So however often the time is lost during an outage, there's at most one mail, about the latest loss.
- **Only those two outlast an outage,** however long it is. Other mail is given up after three days, or
  at once if the relay refuses it for good, as it may for a full mailbox.
