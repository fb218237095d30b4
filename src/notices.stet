// The mail that tells guests about a poll. A notice is saved with the change that causes it, and
// its words are written as it's sent, so nobody is mailed a subject that they may no longer see.
import json { Json }
import smtp
import server/backend { Tx }
import server/jobs
import server/mail
import ./account
import ./account_mail
import ./poll { Poll, Status }
import ./state { database, State }

// A notice is dropped if its poll no longer has this status.
pub table News | status: Status | label: Str  | action: Str {
  invited      | :open          | "New poll"  | "is looking for a time for"
  more_times   | :open          | "New times" | "has proposed more times for"
  reopened     | :open          | "Reopened"  | "has reopened the poll for"
  booked       | :closed        | "Booked"    | "has booked a time for"
  canceled     | :canceled      | "Canceled"  | "has canceled"
}

News is Json

data Notice { poll_id: Text, person_id: Text, news: News }

Notice is Json { is_saved = true }

data Notices {}

Notices is jobs.Queue {
  name = "notices"
  Value = Notice
}

pub fn tell(edit tx: Tx, poll_id: Str, person_id: Str, news: News) {
  if person_id != tx.user_id {
    Notices {}.add(edit tx, poll_id, Notice { poll_id, person_id, news })
  }
}

pub fn tell_guests(edit tx: Tx, poll_id: Str, about: Poll, news: News) {
  for person_id, _ in about.guests { tell(edit tx, poll_id, person_id, news) }
}

// Sends notices until the server stops. account_mail.stet logs what's wrong with the settings.
pub fn send_all() {
  (mailer, site_url) = account_mail.read_settings() catch _ { return }
  Notices {}.run_calls(database, :one_peer, job => {
    message = write_mail(job.value, mailer.sender, site_url) else return
    jobs.require_sent(mail.try_send_smtp(mailer.relay, job.idempotency_key, message))
  })
}

// Returns none if there's no longer anything to tell this person.
fn write_mail(notice: Notice, sender: smtp.Address, site_url: Href) -> smtp.Mail? {
  member = try database.members().get(notice.person_id)
  if member.disabled { return none }
  (subject, sentence) = try (words_for(database.state(), notice) catch _ { return none })
  link: Href = "{site_url}/polls/{notice.poll_id}"
  smtp.Mail {
    sender: smtp.Mailbox { name: "Accord", address: sender },
    to: [smtp.Mailbox { name: "", address: try smtp.Address.parse_international(member.name) }],
    subject,
    text: "{sentence}\n\n{link}\n",
  }
}

// Fails if the person is no longer part of the poll.
fn words_for(db: State, notice: Notice) -> (Text, Text)? {
  saved = db.poll_for(notice.person_id, notice.poll_id)
  if saved.status != notice.news.status { return none }
  subject = db.topic_for(notice.person_id, notice.poll_id).subject.words().list().join(" ")
  organizer = account.name_of(db, saved.organizer_id)
  ("{notice.news.label}: {subject}", "{organizer} {notice.news.action} “{subject}”.")
}
