# Notes

## Open question
- **Should Enter on the whole name of a disabled member who isn't in the poll invite nobody?** They aren't
  offered, so for now that counts as part of a name, and "Dan" picks Jordan if he's on offer. Stopping
  it would tell any member that Dan has an account, and that it's disabled.

## Rules that always hold
Who may see and do what:
- A visitor can only join, sign in or reset a password.
- Anyone who is signed in can look people up by name, start a poll, and invite anyone to it. They're
  then its organizer.
- A poll's guests, who include its organizer, see its subject and guest list, and while it's open or
  its meeting has a search for a new time, its times and everyone's answers. Until a meeting begins,
  they also see who has yet to answer for its time.
- Nobody learns the subject, place or guest list of a poll they aren't part of, from a page, a mail or a
  refusal. That goes for staff and admins too, even one who disabled its organizer.
- A meeting only shows to outsiders through the answers that it suspends, even in their warnings.
- Only its organizer changes a poll, other than by answering, joining or dropping out, with one
  exception. While the organizer is disabled, anyone who is booked for its meeting may cancel that until
  it's over, and any guest may cancel the poll if it's still open. Being staff or an admin adds nothing
  to that.
- Nobody answers, joins or drops out for anyone else.
- Typing a guest's whole name and Enter never invites someone else.

Meetings:
- A poll never closes on a time that a required person refused, hasn't answered or has since booked,
  and a meeting never moves to one.
- Closing, joining and moving never book someone whose account is disabled.
- A poll only closes on one of its own times, and never on one that has already begun. So too a move.
- Nobody is booked for a time that they didn't accept. While a meeting stands, everyone in it is still
  a guest who accepts its time, everyone who is required is in it, and it isn't empty.
- A poll's length never changes. Its times and answers only change while it's open or during a search,
  apart from joining, declining and dropping out. Its guests only change while it's open or its
  meeting is still to come.
- Once a meeting has begun, its time and its people never change, unless it's canceled.
- A search never costs a meeting its time. Its people stay booked throughout, and a move happens whole
  or not at all.
- Nobody is ever booked for two meetings at once.
- A yes or an "if necessary" is suspended exactly while another poll's meeting books its owner at an
  overlapping time.
- Canceling a meeting restores exactly the answers that it alone had suspended.
- A canceled meeting shows the time that it had.

Mail:
- An organizer is mailed once each time that someone else's booking takes their open poll's last
  workable time, unless the mail is out of date or they're disabled.
- That mail never stops or changes a booking, and never names a meeting that its reader isn't part of.
- A mail that gives only a lost time says so if its reader has another meeting starting then.

## Other rules
- A poll has up to 30 times and 50 people. Its meeting lasts from 5 minutes to 12 hours, and that
  can't be changed later. Times start on a whole minute, within the next five years.
- A day is shown with its year unless that's the current one.
- Someone can organize up to 50 open polls at once, and a search counts as one.
- In one day (UTC), someone can send 100 invitations to one person, and 5,000 in all. A mail about new
  times, a reopened poll, changed details, a search or joining counts as one, even if it's then dropped,
  and a change that would pass the limit is refused. Closing, canceling, dropping out, removing and
  moving are never refused for that.
- Proposing a time is the organizer's own yes to it, unless they've made themselves optional.
- An answer can be changed until the poll closes, the search ends or that time begins,
  but it can't be left blank again.
- A poll waits for every required person's answer. An organizer who can't wait can make them optional.
- Closing books everyone, required or optional, whose yes or "if necessary" for that time still stands.
  A guest can't leave a poll.
- A time is workable before everyone has answered: until it passes, or a required person refuses it or
  is booked then, or nobody is left who could come. There's a second, milder warning for taking a
  poll's last time that it could already close on.
- Back-to-back meetings don't clash.
- A yes that's given while its owner is booked is kept, and is suspended from the start.
- A poll only shows others that someone is booked at times that they've accepted in it. Until they
  answer, the time shows as waiting for them. Warnings already count them as booked, but only for a
  reader who is part of that meeting's poll, so two guests may see different warnings.
- Accepting a time tells that poll's guests whether you're booked or needed elsewhere then, as a shared
  calendar would. A reply may also be slightly slower if an invitee has a hidden poll at those hours.
- A warning may be missing or needless, where an exact one would give away a hidden meeting.
- An open poll can be canceled too. A meeting can be canceled until it's over.
- While its organizer is disabled, a poll's page offers Cancel to just those who may, and says why.
- A canceled poll can be reopened with its answers, or deleted for everyone.
- A warning never stops an organizer, but closing, joining or moving is refused once if the warnings or
  the people who would be booked have changed since they were shown.
- A warning goes by who has accepted so far. Every guest sees it.
- Workable times are ranked by these, in order: everyone required has accepted; most people can come;
  fewest required people said "if necessary"; fewest optional people did; least harm to other polls;
  earliest. The organizer may close on any time that everyone required has accepted.
- A poll's details can be changed at any time. Removing a time or a guest removes their answers. A poll
  keeps its organizer, and at least one time.
- Nobody can take a name that someone else has, even with other capitals or spacing, since guests are
  picked by name. A name can't have a character that doesn't show, which rules out some emoji.
- In an office of 400 with 100 first screens open, a first screen or a poll's page comes within a second.
  An open first screen is brought up to date every two seconds, and the other screens after each save.
- Looking someone up gives up to 60 people. Whoever has just the name that was typed is first.
- Enter on the whole name of someone who is already in the poll, in any capitals or spacing, says so and
  leaves the field as it is. That includes the organizer and disabled guests. Another match can still
  be chosen by a click or the arrow keys.
- Enter on anyone else's whole name invites them, even if the matches come later, unless the field has
  been changed by then. Enter on part of a name only picks someone who is already on offer.
- A new poll isn't sent while "Invite someone" holds anything but spaces.
- Disabling an account cancels nothing and erases nothing. Answers, verdicts, ranking, warnings and
  booked meetings stay as they are, so the first screen may still say "Ready to book".
- A poll's page and its editor mark each guest whose account is disabled. A canceled poll's page names
  only its organizer, so it marks nobody else.
- Closing is refused if it would book a disabled guest, required or optional. The refusal names the
  first and says to remove them, as the organizer's page does in place of its Book button. A time that
  couldn't be booked anyway is refused for that other reason.
- A disabled account can't be invited to a poll, but stays in those that it's already in. So does one
  whose invitation is withdrawn, as "(deleted account)".
- A poll moves to someone's archive when it's canceled, its meeting is over or doesn't include them,
  or all of its times have passed. In that last case its organizer still sees it, and can add more.
  A meeting that doesn't include them stays on their first screen during a search, and also until it
  begins if they've never answered for its time.
- The archive dates a meeting by its time, which for a canceled one is the time that it had then. That
  is on its page too, until it's reopened. A poll that has no meeting is dated by its last time, and so
  is one that was canceled while open, or by a release that didn't save the meeting's time.
- Guests are mailed when they're invited, when a poll is booked, canceled or reopened, and when a time
  is added after they'd answered all the rest. A mail links to the poll, and doesn't give its times.
- The mail that a poll is booked tells a guest who isn't in the meeting that it was booked without them.
- When the subject, place or note of a meeting that isn't over changes, everyone who is booked for it is
  mailed, except the organizer. The mail gives the subject and any place as they stand when it's sent,
  and only goes if they're still booked then. Saving without a change mails nobody, and nor does
  editing an open or canceled poll.
- A mail names whoever did what it tells of, and they aren't mailed themselves. Mail to a disabled
  account is dropped, so an organizer who comes back finds a canceled poll only in their archive.
- Being made required or optional isn't mailed.
- A mail that's out of date before it can be sent is dropped, except that someone who was booked hears
  that their meeting was canceled however late the mail goes, unless that poll has booked them for that
  time again or they're disabled. If by then the poll has been reopened or deleted, or they've been
  removed, that mail gives only the meeting's time, in UTC.
- If another poll books its reader for the same start as it's sent, a mail that gives only a time says
  "earlier booking for" in place of "meeting on", and names the meeting that they're still booked for.
  A meeting that only overlaps that time changes nothing.
- Mail is given up after three days of outage, unless it tells of a lost booking or a poll's last time.

## When a booking takes a poll's last time
- Closing, joining and moving count as booking, and the times count as that poll's own page shows them.
  So one that waits for an answer is still workable, whatever the warning said.
- Only that poll's organizer is mailed, and not if they did it themselves. Nothing is sent for a search,
  or when an answer, an edit or the clock ends the last time.
- The mail links to the poll. It names the meeting, its organizer and whoever booked, joined or moved
  it, but only if the reader is part of that meeting's poll when it's sent. Otherwise it names nobody,
  and doesn't say which of those three happened.
- It's dropped once the poll has a workable time again or is no longer open, even if that doesn't last.
  So however often the time is lost during an outage, there's at most one mail, about the latest loss.
- It doesn't count toward the daily limit.

## Changing a meeting, until it begins
Who comes:
- An optional guest can drop out, which makes their answer no and frees them. A required guest is told
  to ask the organizer, and a required organizer to make themselves optional.
- A guest who isn't booked can join, which makes their answer yes, unless they have a meeting that
  overlaps. They first see the warnings for booking just themselves. Nobody joins automatically.
- A guest who isn't booked can decline, which makes their answer no, and mails nobody.
- A meeting's page lists a guest who hasn't answered for its time under "Not answered yet". Once it has
  begun, they're under "Not coming".
- The organizer can invite optional guests, make anyone optional, make someone who is booked required,
  and remove a guest, which frees them.
- A change that would leave the meeting empty is refused. Someone who is disabled still counts as in it.
- Guests can join and drop out while the organizer is disabled. Whoever joins can then cancel.

Moving:
- The organizer can start a search for a new time. It ends when the meeting moves, begins or is
  canceled, or when they keep its time. Its answers are kept, as are those for a time that was left.
- During a search, the poll's other times are added, removed, answered and ranked as in an open poll.
  The booked time can't be removed, is one of the poll's 30, and is only answered by joining, declining
  or dropping out.
- The first screen and the calendar show both the meeting and the search. No other poll is warned about
  a search, since it has a time.
- A meeting can move to another of its times exactly when the poll could close on it, were the meeting
  canceled. That books whomever closing would. So it's refused for a disabled guest who is booked
  already, and it brings back someone who dropped out but accepts the new time.
- A move's warnings compare other polls as they are now with how they'd be afterward, so the time that
  it frees counts, except where another meeting would still suspend the answer.

Mail:
- The organizer is mailed when someone joins or drops out, unless that's been undone before it's sent.
- A late invitation says that the time is already booked. It's dropped once the meeting has begun.
- Guests get one mail when a search starts, saying that the meeting still stands, and one when it moves,
  saying whether they're in it. New times are mailed as in an open poll. Keeping the time mails nobody.
- Someone who is removed while booked is mailed that they're no longer expected, with only the
  meeting's time, in UTC.
- Whoever was booked for a time that a move or a removal takes from them hears of it however late the
  mail goes, unless that poll has booked them for that time again or they're disabled. If by then the
  meeting has been canceled, or they've been removed, the mail about a move gives only the old time.
