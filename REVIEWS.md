# Reviews

## 2027-01-08, of 2e5aa95
Four bugs, none of which breaks SPEC.md's three rules. I found no way to close on a refused or booked
time, to restore the wrong answers, or to read a hidden poll's subject.

### What I tried
- **On the built server, with a mail relay of my own:** a stranger, an admin and a visitor on every
  call about someone else's poll; eight closings at once for one person; a repeated call across a
  kill; a kill with mail queued; a second server on the same data, and a data file cut short (both
  are refused); one refusing mailbox among good ones; odd subjects, names and dates.
- **1,800 random changes among four people.** After each I checked what was suspended, who was mailed
  about a last time, that the first screen, archive and calendar had the right polls, and that no
  reply or mail had a hidden poll's subject or id.
- **In scenes and Chromium:** late, lost and repeated clicks, a link out of the booking dialog, a page
  left open through its meeting, other time zones, a clock change, and outages of one and four days.

### Bugs, worst first
**1. A late mail tells someone that their meeting is off, when they're booked for that time again.**
- Input: Ann's Talk books Bo for January 11 at 10:00 UTC. Mail goes down. Ann cancels Talk and deletes
  it, starts a new Talk for the same time, and books it once Bo has said yes. Mail comes back.
- Right: Bo only hears that Talk is booked, as he does if Ann reopens the old poll instead. NOTES.md
  says that he hears of the canceling "unless they're booked for that time again".
- Got: "Booked: Talk", and *then* "Your meeting on 2027-01-11 at 10:00 UTC has been canceled." That
  names no poll, so it reads as canceling the meeting that he's expected at.
- Likewise, if Ann removes Bo and Cy then books him for those hours, "Booked: Panel" is followed by
  "You're no longer expected at your meeting on …", with Panel's time.

**2. A member can take a name that looks just like someone else's, by adding a character that doesn't show.**
- Input: Bo is "Bo Lee". Cy renames himself `"Bo L\u{200a}ee"`, with a hair space, and Ed
  `"Bo Lee\u{fffc}"`. Ann types "Bo L" in a new poll's "Invite someone".
- Right: both are refused. NOTES.md says that nobody can take someone else's name "even with other
  capitals or spacing", and that a name can't have a character that doesn't show.
- Got: both are accepted. In Chromium, Ann is offered "Bo Lee" three times, with no difference to
  see, so she may show her poll to the wrong person.
- "IŞIK DEMİR" is also accepted beside "Işık Demir", which is the same name in Turkish capitals.

**3. A time that takes three polls' last time is ranked above one that takes one's.**
- Input: Cy has four polls that require Bo and have Ann as an optional guest. Three have only Monday
  10:00, and one has only Tuesday 10:00. Ann's Talk requires Bo, and offers both. Bo says yes to all.
- Right: Tuesday is first, since NOTES.md puts "least harm to other polls" before "earliest". Ann is
  part of all four polls, so this would give nothing away.
- Got: Monday is first with three warnings, and Tuesday is second with one.

**4. Some mail that's out of date is still sent.**
- Input: Bo has answered all of Talk's times. Mail goes down, Ann adds a time and removes it again,
  and mail comes back.
- Right: nothing is sent. NOTES.md says that a mail that's out of date before it can be sent is dropped.
- Got: "Ann has proposed more times for “Talk”", though Bo has nothing to answer.
- After a day's outage, he's also told that Ann "is looking for a time for" a poll whose only time has
  passed, and that she "has booked a time for" and "has changed the details of" a meeting that's over.

### For the owner to decide
I saw each of these. Most follow from a gap that README.md or NOTES.md names.
1. **Someone can be booked and never mailed.** The mail about a booking is given up after three days
   of outage, even if the meeting is weeks away. It's also given up after one try if the relay answers
   "552 mailbox full", which NOTES.md doesn't say. Should it last, as the mail about canceling does?
2. **An organizer isn't mailed if the booking comes before the answer.** Cy's Panel requires Bo, who
   hasn't answered its only time. Ann is warned that she'd take that time, and books Bo anyway. Bo then
   says yes to Panel, which leaves it no workable time, and Cy is never told. In the second example of
   README.md's "Two limits", Ann isn't warned and Cy isn't mailed, so nobody hears.
3. **One member can send an organizer any amount of mail.** Cy's Panel requires Ed, who said yes to its
   only time. Ed closes, cancels and reopens a poll at that time in which he's alone. 300 rounds sent
   Cy 300 mails in 21 seconds, since the ticket keeps that mail out of the daily limit.
4. **A hidden meeting's people can be read off.** Four colleagues said yes to Ed's time, and his page
   marked just the two in Di's hidden meeting as suspended, which was its whole guest list.
5. **An organizer who is enabled again isn't told that a guest canceled their meeting meanwhile.**
6. **A guest whose yes was suspended when the poll closed has no Decline button,** though NOTES.md
   says that a guest who isn't booked can decline. The page only offers it to those who never answered.
7. **When the clocks go back, two times can read the same.** In New York, 05:30 and 06:30 UTC on
   November 7 show as "1:30 AM – 1:30 AM" and "1:30 AM – 2:30 AM".
8. **Members can still pose as each other with a Cyrillic letter, or together slow a screen.** With 50
   of the largest polls or searches each, 2 organizers made a guest's first screen take 0.2 s, and 8
   made it take 3 s.
