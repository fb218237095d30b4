# Reviews

## 2027-01-08, of 2e5aa95
Four bugs, none of which breaks SPEC.md's three rules. I found no way to close on a refused or booked
time, to restore the wrong answers, or to read a hidden poll's subject.

### What I tried
- **On the built server, with a mail relay of my own:** a stranger, an admin and a visitor on every
  call about someone else's poll; eight closings at once for one person; a repeated call across a
  kill; a kill with mail queued; a second server on the same data, and a data file cut short (both
  are refused); one refusing mailbox among good ones; odd subjects, names and dates.
- **1,800 random changes among four people.** After each I checked what was suspended, who was mailed
  about a last time, that the first screen, archive and calendar had the right polls, and that no
  reply or mail had a hidden poll's subject or id.
- **In scenes and Chromium:** late, lost and repeated clicks, a link out of the booking dialog, a page
  left open through its meeting, other time zones, a clock change, and outages of one and four days.

### Bugs, worst first
**1. A late mail tells someone that their meeting is off, when they're booked for that time again.**
- Input: Ann's Talk books Bo for January 11 at 10:00 UTC. Mail goes down. Ann cancels Talk and deletes
  it, starts a new Talk for the same time, and books it once Bo has said yes. Mail comes back.
- Right: Bo only hears that Talk is booked, as he does if Ann reopens the old poll instead. NOTES.md
  says that he hears of the canceling "unless they're booked for that time again".
- Got: "Booked: Talk", and *then* "Your meeting on 2027-01-11 at 10:00 UTC has been canceled." That
  names no poll, so it reads as canceling the meeting that he's expected at.
- Likewise, if Ann removes Bo and Cy then books him for those hours, "Booked: Panel" is followed by
  "You're no longer expected at your meeting on …", with Panel's time.

**2. A member can take a name that looks just like someone else's, by adding a character that doesn't show.**
- Input: Bo is "Bo Lee". Cy renames himself `"Bo L\u{200a}ee"`, with a hair space, and Ed
  `"Bo Lee\u{fffc}"`. Ann types "Bo L" in a new poll's "Invite someone".
- Right: both are refused. NOTES.md says that nobody can take someone else's name "even with other
  capitals or spacing", and that a name can't have a character that doesn't show.
- Got: both are accepted. In Chromium, Ann is offered "Bo Lee" three times, with no difference to
  see, so she may show her poll to the wrong person.
- "IŞIK DEMİR" is also accepted beside "Işık Demir", which is the same name in Turkish capitals.

**3. A time that takes three polls' last time is ranked above one that takes one's.**
- Input: Cy has four polls that require Bo and have Ann as an optional guest. Three have only Monday
  10:00, and one has only Tuesday 10:00. Ann's Talk requires Bo, and offers both. Bo says yes to all.
- Right: Tuesday is first, since NOTES.md puts "least harm to other polls" before "earliest". Ann is
  part of all four polls, so this would give nothing away.
- Got: Monday is first with three warnings, and Tuesday is second with one.

**4. Some mail that's out of date is still sent.**
- Input: Bo has answered all of Talk's times. Mail goes down, Ann adds a time and removes it again,
  and mail comes back.
- Right: nothing is sent. NOTES.md says that a mail that's out of date before it can be sent is dropped.
- Got: "Ann has proposed more times for “Talk”", though Bo has nothing to answer.
- After a day's outage, he's also told that Ann "is looking for a time for" a poll whose only time has
  passed, and that she "has booked a time for" and "has changed the details of" a meeting that's over.

### For the owner to decide
I saw each of these. Most follow from a gap that README.md or NOTES.md names.
1. **Someone can be booked and never mailed.** The mail about a booking is given up after three days
   of outage, even if the meeting is weeks away. It's also given up after one try if the relay answers
   "552 mailbox full", which NOTES.md doesn't say. Should it last, as the mail about canceling does?
2. **An organizer isn't mailed if the booking comes before the answer.** Cy's Panel requires Bo, who
   hasn't answered its only time. Ann is warned that she'd take that time, and books Bo anyway. Bo then
   says yes to Panel, which leaves it no workable time, and Cy is never told. In the second example of
   README.md's "Two limits", Ann isn't warned and Cy isn't mailed, so nobody hears.
3. **One member can send an organizer any amount of mail.** Cy's Panel requires Ed, who said yes to its
   only time. Ed closes, cancels and reopens a poll at that time in which he's alone. 300 rounds sent
   Cy 300 mails in 21 seconds, since the ticket keeps that mail out of the daily limit.
4. **A hidden meeting's people can be read off.** Four colleagues said yes to Ed's time, and his page
   marked just the two in Di's hidden meeting as suspended, which was its whole guest list.
5. **An organizer who is enabled again isn't told that a guest canceled their meeting meanwhile.**
6. **A guest whose yes was suspended when the poll closed has no Decline button,** though NOTES.md
   says that a guest who isn't booked can decline. The page only offers it to those who never answered.
7. **When the clocks go back, two times can read the same.** In New York, 05:30 and 06:30 UTC on
   November 7 show as "1:30 AM – 1:30 AM" and "1:30 AM – 2:30 AM".
8. **Members can still pose as each other with a Cyrillic letter, or together slow a screen.** With 50
   of the largest polls or searches each, 2 organizers made a guest's first screen take 0.2 s, and 8
   made it take 3 s.

## 2027-01-08, a second review, of 15111cb
Six more bugs, of which the last three are small. None breaks SPEC.md's three rules. The code is the
same as in the review above, so all that it found is still open, and isn't repeated here.

### What I tried
All but bug 5 was on the built server, with a mail relay of my own, and with Chromium for the page.
- **The page, by mouse and keyboard:** slow and dead networks, double clicks, two tabs editing one
  poll, ten tabs at once, being removed with the poll open, a second person signing in after a draft,
  typed times, the archive's search, the calendar file, a phone's width, and 50 of the largest polls.
- **An office of 400** with two weeks of meetings, and up to 100 screens open.
- **Accounts:** withdrawing an invitation and sending it again, staff against an invited admin, two
  admins disabling each other at once, and names and addresses in other scripts.
- **Mail:** nine ways for a relay to refuse for a while, such as a quota or greylisting (all of it came
  later), and 60 mails stuck on one dead mailbox (another person's wasn't held up).
- **Upgrading** the data of 4a8a7d9 and of 1009eb0, with mail queued. The meeting, the suspended answer
  and the mail all came through.

### Bugs, worst first
**1. In an office of 400, the first screen fails half the time once 100 people have it open.**
- Input: 400 members. Over ten working days, each hour from 09:00 to 17:00 has 40 meetings of four
  random people, which is about three a day for each. Everyone organizes one open poll, with nine random
  guests and eight of those hours, and four guests have said yes to four of them. 100 members leave
  their first screen open, and someone answers a time every few seconds.
- Right: the first screen comes promptly. Each person is in about ten open polls, far inside the limits.
- Got: 17 of 36 calls to `overview/current` failed with 503, "A service that this site needs isn't
  available", and others took up to 10 s. Even with nobody saving anything, 4 of 5 failed. 5 of 24
  calls for a poll's page failed too. Open screens said "This page couldn't be brought up to date".
- With no screens open, a call takes 0.3 s, and so it does with the same 100 tabs on the calendar. With
  40 first screens open, it takes up to 5 s. The server and Chromium shared eight cores.

**2. The archive gives a canceled meeting a date that it never had.**
- Input: Ann's "1:1" offers January 11 and 18. Bo says yes to the 11th and no to the 18th, and she books
  the 11th. She books a second "1:1" with him for the 18th. Then she cancels the first.
- Right: Bo's archive has "1:1, Canceled, Jan 11", since that's the meeting that was canceled.
- Got: "1:1, Ann, Canceled, Jan 18, 2027", which is the day of the one that still stands. Neither the mail
  ("Ann has canceled “1:1”.") nor the page that it links to has a time, so this is the only date that
  he's given for the canceling.

**3. A poll is sent without a guest whose name was typed and entered.**
- Input: on a network with 150 ms of delay, Ann starts a poll and invites Cy. In "Invite someone" she
  types "Zed Young", at eight keys a second, and presses Enter. She picks a time, and presses "Send poll".
- Right: Zed is invited, as he is with 50 ms of delay. Or she's stopped, as she is for a time that she
  has typed and not added.
- Got: Enter does nothing, and the name stays in the field. The poll is sent to Cy alone, with no
  message, so it can close without someone whom she meant to require. The same happens on any network
  if she leaves the field by Tab.

**4. A name can have line breaks, which let a member write the opening of the app's mail.**
- Input: Ed calls `account/rename` with `"Your password has expired. Renew it at\n\nhttps://evil.example/reset"`,
  then 30 line breaks, then `"Ed"`. He invites Bo to a poll.
- Right: the name is refused, since NOTES.md says that it can't have a character that doesn't show. Or
  the mail puts it on one line, as it does a subject or a place.
- Got: Bo's mail from Accord opens with that sentence and that link, each on a line of its own. "Ed is
  looking for a time for …" comes 30 lines further down.

**5. A calendar that's left open stays on last week.**
- Input: in a scene, Ann has a meeting on Monday, March 8 at 13:00. She opens her calendar on Sunday
  night, and on Monday at 09:00 she presses "Calendar" in that tab.
- Right: it shows this week, with today's meeting, as it does when it's opened afresh.
- Got: the empty "Week of March 1, 2027". Her meeting is under "Next week".

**6. Typing a time that the clocks skip gets a false message.**
- Input: in New York, Ann edits a poll, and types March 14, 2027, 2:30 AM in "Or type a time".
- Right: she's told that there's no such time, or that 3:30 was added in its place.
- Got: Enter adds nothing, and says "That wasn't saved, because this has changed since you opened it",
  though nothing has. "Add time" saves 3:30 AM, and says "your text may not have been saved".

### For the owner to decide
I saw each of these.
1. **Someone can be booked on an old yes that they had no way to take back.** Bo says yes to Tuesday and
   Wednesday, and Ann books Tuesday. Wednesday leaves his calendar, and his no to it is refused, since
   the poll has closed. Ann later starts a search and moves to Wednesday at once. That books him, and
   he's required, so he can't drop out. NOTES.md keeps such answers. Should a search ask again?
2. **A guest who skips a ruled-out time isn't told of new ones.** Dan refuses Panel's Thursday, so the
   page strikes it out, and Bo only answers its Friday, with a no. Cy adds Monday. Dan is mailed and Bo
   isn't, though Panel's only workable time now waits for him.
3. **Typing the whole name of someone who is already a guest invites someone else.** Dan is in Ann's
   "Layoffs". In its editor she types "Dan" and Enter. Jordan is the first that's offered, so he's invited
   at once, and mailed the subject.
4. **Nobody can take a name back from an impostor.** Once a "Pat Kim" has joined and been disabled, an
   admin can't rename or remove that account, and the real Pat Kim's invitation is refused for her name.
   A member can also be called "(deleted account)" or "you". His guests then read "Organized by you".
5. **"Back to the poll" leaves changed details unsaved, and doesn't ask,** though the guests and times
   beside them are saved as they change. The browser's Back brings the typing back, but "Edit" doesn't.
