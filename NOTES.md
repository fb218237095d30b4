# Notes

## Rules that always hold
Who may see and do what:
- A visitor can only join, sign in or reset a password.
- Anyone who is signed in can look people up by name, start a poll, and invite anyone to it. They're
  then its organizer.
- A poll's guests, who include its organizer, see its subject and guest list, and while it's open, its
  times and everyone's answers.
- Nobody learns the subject, place or guest list of a poll they aren't part of, from a page, a mail or a
  refusal. That goes for staff and admins too, even one who disabled its organizer.
- A meeting only shows to outsiders through the answers that it suspends, even in their warnings.
- Only its organizer changes a poll, other than by answering, with one exception. While the organizer is
  disabled, anyone who is booked for its meeting may cancel that until it's over, and any guest may
  cancel the poll if it's still open. Being staff or an admin adds nothing to that.
- Nobody answers for anyone else.

Meetings:
- A poll never closes on a time that a required person refused, hasn't answered or has since booked.
- Closing never books someone whose account is disabled.
- A poll only closes on one of its own times, and never on one that has already begun.
- Nobody is booked for a time that they didn't accept. While a meeting stands, everyone in it is still
  a guest who accepts its time, and everyone who is required is in it.
- A poll's length never changes, and its times, guests and answers only change while it's open.
- Nobody is ever booked for two meetings at once.
- A yes or an "if necessary" is suspended exactly while its owner has a meeting that overlaps it.
- Canceling a meeting restores exactly the answers that it alone had suspended.

## Other rules
- A poll has up to 30 times and 50 people. Its meeting lasts from 5 minutes to 12 hours, and that
  can't be changed later. Times start on a whole minute, within the next five years.
- A day is shown with its year unless that's the current one.
- Someone can organize up to 50 open polls at once.
- In one day (UTC), an organizer can send 100 invitations to one person, and 5,000 in all. A mail about
  new times, a reopened poll or changed details counts as one, even if it's then dropped, and a change
  that would pass the limit is refused. Closing and canceling are never refused for that.
- Proposing a time is the organizer's own yes to it, unless they've made themselves optional.
- An answer can be changed until the poll closes or that time begins, but it can't be left blank again.
- A poll waits for every required person's answer. An organizer who can't wait can make them optional.
- Closing books everyone, required or optional, whose yes or "if necessary" for that time still stands.
  They can't drop out while the meeting stands, and a guest can't leave a poll.
- A time is workable before everyone has answered: until it passes, or a required person refuses it or
  is booked then, or nobody is left who could come. There's a second, milder warning for taking a
  poll's last time that it could already close on.
- Back-to-back meetings don't clash.
- A yes that's given while its owner is booked is kept, and is suspended from the start.
- A poll only shows others that someone is booked at times that they've accepted in it. Until they
  answer, the time shows as waiting for them. Warnings already count them as booked, but only for a
  reader who is part of that meeting's poll, so two guests may see different warnings.
- Accepting a time tells that poll's guests whether you're booked or needed elsewhere then, as a shared
  calendar would. A reply may also be slightly slower if an invitee has a hidden poll at those hours.
- A warning may be missing or needless, where an exact one would give away a hidden meeting.
- An open poll can be canceled too. A meeting can be canceled until it's over.
- While its organizer is disabled, a poll's page offers Cancel to just those who may, and says why.
- A canceled poll can be reopened with its answers, or deleted for everyone.
- A warning never stops an organizer, but closing is refused once if the warnings or the people who
  would be booked have changed since they were shown.
- A warning goes by who has accepted so far. Every guest sees it.
- Workable times are ranked by these, in order: everyone required has accepted; most people can come;
  fewest required people said "if necessary"; fewest optional people did; least harm to other polls;
  earliest. The organizer may close on any time that everyone required has accepted.
- Times and guests can only be changed while a poll is open, and its details at any time. Removing a
  time or a guest removes their answers. A poll keeps its organizer, and at least one time.
- Nobody can take a name that someone else has, even with other capitals or spacing, since guests are
  picked by name. A name can't have a character that doesn't show, which rules out some emoji.
- Looking someone up gives up to 60 people. Whoever has just the name that was typed is first.
- Disabling an account cancels nothing and erases nothing. Answers, verdicts, ranking, warnings and
  booked meetings stay as they are, so the first screen may still say "Ready to book".
- A poll's page and its editor mark each guest whose account is disabled. A canceled poll's page names
  only its organizer, so it marks nobody else.
- Closing is refused if it would book a disabled guest, required or optional. The refusal names the
  first and says to remove them, as the organizer's page does in place of its Book button. A time that
  couldn't be booked anyway is refused for that other reason.
- A disabled account can't be invited to a poll, but stays in those that it's already in. So does one
  whose invitation is withdrawn, as "(deleted account)".
- A poll moves to someone's archive when it's canceled, its meeting is over or doesn't include them,
  or all of its times have passed. In that last case its organizer still sees it, and can add more.
- Guests are mailed when they're invited, when a poll is booked, canceled or reopened, and when a time
  is added after they'd answered all the rest. A mail links to the poll, and doesn't give its times.
- The mail that a poll is booked tells a guest who isn't in the meeting that it was booked without them.
- When the subject, place or note of a meeting that isn't over changes, everyone who is booked for it is
  mailed, except the organizer. The mail gives the subject and any place as they stand when it's sent,
  and only goes if they're still booked then. Saving without a change mails nobody, and nor does
  editing an open or canceled poll.
- A mail names whoever did what it tells of, and they aren't mailed themselves. Mail to a disabled
  account is dropped, so an organizer who comes back finds a canceled poll only in their archive.
- Being made required or optional isn't mailed.
- A mail that's out of date before it can be sent is dropped, except that someone who was booked hears
  that their meeting was canceled, unless it has been booked again. If by then the poll has been
  reopened or deleted, or they've been removed, that mail gives only the meeting's time, in UTC.
