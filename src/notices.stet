// The mail that tells guests about a poll. A notice is saved with the change that causes it, and
// its words are written as it's sent, so nobody is mailed a subject that they may no longer see.
// This file queues and sends notices. letters.stet has what each says, and when it's out of date.
part letters

import json { Json }
import smtp
import time
import server/backend { Tx }
import server/jobs
import server/mail
import ./account
import ./account_mail
import ./allowance { Allowance }
import ./meeting { Meeting }
import ./poll { Poll }
import ./state { database, State }

// Limited news counts toward its sender's daily allowance, and a change that would pass that is
// refused. The rest never holds up a change. Nothing limits how often a poll can be stranded.
pub table News | is_limited: Bool {
  invited      | true
  more_times   | true
  reopened     | true
  booked       | false
  canceled     | false
  new_details  | true
  invited_late | true
  joined       | true
  dropped_out  | false
  removed      | false
  searching    | true
  moved        | false
  stranded     | false
}

News is Json

// What took a poll's last workable time: the meeting of `poll_id` was booked, joined or moved.
pub data Cause { poll_id: Text, news: News }

Cause is Json

data Notice {
  poll_id: Text,
  person_id: Text,
  news: News,
  freed_start: Moment? = none,  // that of a booking which this person has just lost
  actor_id: Text? = none,       // who did it. In a notice that doesn't say, that's the organizer.
  cause: Cause? = none,
}

Notice is Json { is_saved = true }

// ## Ordinary news, which is given up after three days of outage

data Notices {}

Notices is jobs.Queue {
  name = "notices"
  Value = Notice
}

pub fn send_ordinary_news() { send_from(Notices {}, jobs.Options {}) }

pub fn tell(edit db: State, edit tx: Tx, poll_id: Str, person_id: Str, news: News) {
  if person_id == tx.user_id { return }

  if news.is_limited {
    var left = db.allowances.get(tx.user_id) else Allowance(tx.now)
    left.spend_on(person_id, tx.now)
    db.allowances.put(tx.user_id, left)
  }

  Notices {}.add(edit tx, poll_id, Notice { poll_id, person_id, news, actor_id: tx.user_id })
}

pub fn tell_guests(edit db: State, edit tx: Tx, poll_id: Str, about: Poll, news: News) {
  for person_id, _ in about.guests { tell(edit db, edit tx, poll_id, person_id, news) }
}

// ## Lost bookings, which outlast any outage

data LostBookings {}

LostBookings is jobs.Queue {
  name = "lost_bookings"
  Value = Notice
}

pub fn send_lost_bookings() {
  send_from(LostBookings {}, jobs.Options { give_up: :not_ever })
}

// These are the ways to lose a booking without having chosen to.
type Freeing = News where it is :canceled | :moved | :removed

pub fn tell_of_lost_booking(
  edit tx: Tx,
  poll_id: Str,
  person_id: Str,
  news: Freeing,
  freed_start: Moment,
) {
  if person_id == tx.user_id { return }

  notice = Notice { poll_id, person_id, news, freed_start, actor_id: tx.user_id }
  LostBookings {}.add(edit tx, poll_id, notice)
}

// `freed` is the meeting as it was, if the poll had one. Its people have lost a booking, and to the
// other guests this is ordinary news.
pub fn tell_guests_of_freeing(
  edit db: State,
  edit tx: Tx,
  poll_id: Str,
  about: Poll,
  news: Freeing,
  freed: Meeting?,
) {
  for person_id, _ in about.guests {
    if freed is some(was) and was.attendees.has(person_id) {
      tell_of_lost_booking(edit tx, poll_id, person_id, news, was.start)
    } else {
      tell(edit db, edit tx, poll_id, person_id, news)
    }
  }
}

// ## A poll's last time, which also outlasts any outage

// These have a queue of their own so that a poll's can be dropped without its other notices.
data Strandings {}

Strandings is jobs.Queue {
  name = "strandings"
  Value = Notice
}

pub fn send_strandings() {
  send_from(Strandings {}, jobs.Options { give_up: :not_ever })
}

pub fn tell_stranded(edit tx: Tx, poll_id: Str, organizer_id: Str, cause: Cause) {
  if organizer_id == tx.user_id { return }

  notice = Notice { poll_id, person_id: organizer_id, news: :stranded, actor_id: tx.user_id, cause }
  Strandings {}.add(edit tx, poll_id, notice)
}

pub fn has_stranding(tx: Tx, poll_id: Str) -> Bool { Strandings {}.count_for(tx, poll_id) > 0 }
pub fn drop_stranding(edit tx: Tx, poll_id: Str) { Strandings {}.remove_for(edit tx, poll_id) }

// ## Sending

// This runs until the server stops. account_mail.stet logs what's wrong with the settings.
fn send_from<Q: jobs.Queue of Notice>(queue: Q, options: jobs.Options) {
  (mailer, site_url) = account_mail.read_settings() catch _ { return }
  queue.run_calls(database, :one_peer, options: options, job => {
    message = write_mail(job.value, mailer.sender, site_url) else return
    jobs.require_sent(mail.try_send_smtp(mailer.relay, job.idempotency_key, message))
  })
}

// Returns none if there's no longer anything to tell this person.
fn write_mail(notice: Notice, sender: smtp.Address, site_url: Href) -> smtp.Mail? {
  member = try database.members().get(notice.person_id)
  if member.disabled { return none }
  letter = try (notice.letter(database.state(), Clock.now()) catch _ { none })
  link: Href = if letter.links_to_poll { "{site_url}/polls/{notice.poll_id}" } else { site_url }
  smtp.Mail {
    sender: smtp.Mailbox { name: "Accord", address: sender },
    to: [smtp.Mailbox { name: "", address: try smtp.Address.parse_international(member.name) }],
    subject: letter.subject,
    text: "{letter.text}\n\n{link}\n",
  }
}
