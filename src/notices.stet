// The mail that tells guests about a poll. A notice is saved with the change that causes it, and
// its words are written as it's sent, so nobody is mailed a subject that they may no longer see.
import json { Json }
import smtp
import time
import server/backend { Tx }
import server/jobs
import server/mail
import ./account
import ./account_mail
import ./allowance { Allowance }
import ./meeting { Meeting }
import ./poll { Poll }
import ./state { database, State }

// News that isn't limited can only follow a request, and only once.
pub table News | is_limited: Bool | label: Str           | action: Str {
  invited      | true             | "New poll"           | "is looking for a time for"
  more_times   | true             | "New times"          | "has proposed more times for"
  reopened     | true             | "Reopened"           | "has reopened the poll for"
  booked       | false            | "Booked"             | "has booked a time for"
  canceled     | false            | "Canceled"           | "has canceled"
  new_details  | true             | "Changed"            | "has changed the details of"
  invited_late | true             | "Invitation"         | "has invited you to"
  joined       | true             | "Joined"             | "has joined"
  dropped_out  | false            | "Dropped out"        | "has dropped out of"
  removed      | false            | "No longer expected" | ""
  searching    | true             | "May move"           | "is looking for a new time for"
  moved        | false            | "Moved"              | "has moved"
  stranded     | false            | "No workable time"   | ""
}

News is Json

// What took a poll's last workable time: the meeting of `poll_id` was booked, joined or moved.
pub data Cause { poll_id: Text, news: News }

Cause is Json

data Notice {
  poll_id: Text,
  person_id: Text,
  news: News,
  freed_start: Moment? = none,  // that of a booking which this person has just lost
  actor_id: Text? = none,       // who did it. In a notice that doesn't say, that's the organizer.
  cause: Cause? = none,
}

Notice is Json { is_saved = true }

data Notices {}

Notices is jobs.Queue {
  name = "notices"
  Value = Notice
}

// A notice is given up if the relay is down for three days, but these never are.
data LostBookings {}

LostBookings is jobs.Queue {
  name = "lost_bookings"
  Value = Notice
}

// Nor are these. They have a queue of their own so that a poll's can be dropped without its others.
data Strandings {}

Strandings is jobs.Queue {
  name = "strandings"
  Value = Notice
}

pub fn tell(
  edit db: State,
  edit tx: Tx,
  poll_id: Str,
  person_id: Str,
  news: News,
  freed_start: Moment? = none,
) {
  if person_id == tx.user_id { return }

  if news.is_limited {
    var left = db.allowances.get(tx.user_id) else Allowance(tx.now)
    left.spend_on(person_id, tx.now)
    db.allowances.put(tx.user_id, left)
  }

  notice = Notice { poll_id, person_id, news, freed_start, actor_id: tx.user_id }
  if freed_start is not none {
    LostBookings {}.add(edit tx, poll_id, notice)
  } else {
    Notices {}.add(edit tx, poll_id, notice)
  }
}

// `freed` is the meeting as it was, if it has just lost its time.
pub fn tell_guests(
  edit db: State,
  edit tx: Tx,
  poll_id: Str,
  about: Poll,
  news: News,
  freed: Meeting? = none,
) {
  for person_id, _ in about.guests {
    freed_start = if freed?.attendees.has(person_id) == true { freed?.start } else { none }
    tell(edit db, edit tx, poll_id, person_id, news, freed_start)
  }
}

pub fn tell_stranded(edit tx: Tx, poll_id: Str, organizer_id: Str, cause: Cause) {
  if organizer_id == tx.user_id { return }

  notice = Notice { poll_id, person_id: organizer_id, news: :stranded, actor_id: tx.user_id, cause }
  Strandings {}.add(edit tx, poll_id, notice)
}

pub fn has_stranding(tx: Tx, poll_id: Str) -> Bool { Strandings {}.count_for(tx, poll_id) > 0 }
pub fn drop_stranding(edit tx: Tx, poll_id: Str) { Strandings {}.remove_for(edit tx, poll_id) }

// These send notices until the server stops. account_mail.stet logs what's wrong with the settings.
pub fn send_all() { send_from(Notices {}, jobs.Options {}) }

pub fn send_lost_bookings() {
  send_from(LostBookings {}, jobs.Options { give_up: :not_ever })
}

pub fn send_strandings() {
  send_from(Strandings {}, jobs.Options { give_up: :not_ever })
}

fn send_from<Q: jobs.Queue of Notice>(queue: Q, options: jobs.Options) {
  (mailer, site_url) = account_mail.read_settings() catch _ { return }
  queue.run_calls(database, :one_peer, options: options, job => {
    message = write_mail(job.value, mailer.sender, site_url) else return
    jobs.require_sent(mail.try_send_smtp(mailer.relay, job.idempotency_key, message))
  })
}

// Returns none if there's no longer anything to tell this person.
fn write_mail(notice: Notice, sender: smtp.Address, site_url: Href) -> smtp.Mail? {
  member = try database.members().get(notice.person_id)
  if member.disabled { return none }
  (subject, text) = try subject_and_text(database.state(), notice, site_url, Clock.now())
  smtp.Mail {
    sender: smtp.Mailbox { name: "Accord", address: sender },
    to: [smtp.Mailbox { name: "", address: try smtp.Address.parse_international(member.name) }],
    subject,
    text,
  }
}

fn subject_and_text(db: State, notice: Notice, site_url: Href, now: Moment) -> (Text, Text)? {
  booked = db.meeting_for(notice.person_id, notice.poll_id) catch _ { none }
  has_time_back =
    booked is some(it) and it.start == notice.freed_start and it.attendees.has(notice.person_id)
  if has_time_back { return none }

  if (words_for(db, notice, now) catch _ { none }) is some((subject, text)) {
    link: Href = "{site_url}/polls/{notice.poll_id}"
    return (subject, "{text}\n\n{link}\n")
  }

  // The poll has moved on, or is no longer theirs to see, but they still mustn't turn up.
  start = try notice.freed_start
  clock = time.time_of_day(start)
  when = "{time.date(start)} at {clock.hour.zero_pad(2)}:{clock.minute.zero_pad(2)} UTC"

  // Nor may it seem to call off another meeting that they have then.
  (lost, more) = if db.subject_booked_at(notice.person_id, start) is some(subject) {
    (
      "earlier booking for {when}",
      " You're still booked for “{on_one_line(subject)}” at that time.",
    )
  } else {
    ("meeting on {when}", "")
  }

  text = match notice.news {
    :removed => "You're no longer expected at your {lost}."
    :moved => "Your {lost} has moved, so you're no longer expected then."
    else => "Your {lost} has been canceled."
  }

  ("{notice.news.label}: your {lost}", "{text}{more}\n\n{site_url}\n")
}

// Fails if the person is no longer part of the poll.
fn words_for(db: State, notice: Notice, now: Moment) -> (Text, Text)? {
  saved = db.poll_for(notice.person_id, notice.poll_id)
  booked = db.meeting_for(notice.person_id, notice.poll_id)
  is_booked = booked?.attendees.has(notice.person_id) == true
  actor_id = notice.actor_id else saved.organizer_id
  is_still_true = match notice.news {
    :invited | :reopened => saved.status == :open
    :more_times => saved.is_asking(booked, now)
    :booked | :moved => saved.status == :closed
    :canceled => saved.status == :canceled
    :new_details => is_booked
    :invited_late => booked?.has_begun(now) == false
    :joined => booked?.attendees.has(actor_id) == true
    :dropped_out => booked?.attendees.has(actor_id) == false
    :searching => booked?.is_searching(now) == true
    :removed => false  // That only ever gives the time, even if they've been invited again.
    :stranded => db.is_stranded(notice.poll_id, now)
  }

  if not is_still_true { return none }

  about = db.topic_for(notice.person_id, notice.poll_id)
  (subject, place) = (on_one_line(about.subject), on_one_line(about.place))
  actor = account.name_of(db, actor_id)
  if notice.cause is some(cause) {
    why = explain(db, notice.person_id, actor, cause)
    return ("{notice.news.label}: {subject}", "“{subject}” has no workable time left. {why}")
  }

  (label, more) = match notice.news {
    :booked if not is_booked => ("Booked without you", " It was booked without you.")
    :moved if is_booked => (notice.news.label, " You're booked for its new time.")
    :moved => ("Moved without you", " It has moved without you.")
    :new_details if not place.is_empty() => (notice.news.label, "\n\nPlace: {place}")
    :invited_late => (notice.news.label, " Its time is already booked.")
    :searching =>
      (notice.news.label, " The meeting still stands, unless you hear that it has moved.")
    else => (notice.news.label, "")
  }

  ("{label}: {subject}", "{actor} {notice.news.action} “{subject}”.{more}")
}

// This names nobody, since whoever booked, joined or moved the meeting is on its guest list.
const hidden_cause = "Another meeting took its last one. "
  + "The poll shows whose answers are suspended, so you can ask them."

fn explain(db: State, reader_id: Str, actor: Str, cause: Cause) -> Text {
  claim succeeds and (db.is_part_of(reader_id, cause.poll_id) or result == hidden_cause)

  about = db.topic_for(reader_id, cause.poll_id) catch _ { return hidden_cause }
  subject = on_one_line(about.subject)
  organizer_id = db.poll_for(reader_id, cause.poll_id).organizer_id
  organizer = if organizer_id == reader_id { "you" } else { account.name_of(db, organizer_id) }
  "{actor} {cause.news.action} “{subject}”, which took its last one. "
    + "That meeting is organized by {organizer}."
}

fn on_one_line(text: Str) -> Text { text.words().list().join(" ") }
