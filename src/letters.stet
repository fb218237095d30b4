// What each notice says, going by the store as it stands when the mail is sent.
part of notices

data Letter { subject: Text, text: Text, links_to_poll: Bool = true }

// The first arm that fits gives the mail. Returns none if there's no longer anything to tell.
fn Notice.letter(self, db: State, now: Moment) -> Letter? {
  // These are none for a reader who is no longer part of the poll.
  saved: Poll? = db.poll_for(@person_id, @poll_id) catch _ { none }
  booked = db.meeting_for(@person_id, @poll_id) catch _ { none }
  is_reader_booked = booked?.attendees.has(@person_id) == true
  is_actor_booked = booked?.attendees.has(@actor(db))

  // Someone who has the lost time back has lost nothing.
  if is_reader_booked and booked?.start == @freed_start { return none }

  match @news {
    :invited if saved?.status == :open => @naming_poll(db, "New poll", "is looking for a time for")
    :invited_late if booked?.has_begun(now) == false =>
      @naming_poll(db, "Invitation", "has invited you to", " Its time is already booked.")
    :more_times if saved?.is_asking(booked, now) == true =>
      @naming_poll(db, "New times", "has proposed more times for")
    :reopened if saved?.status == :open => @naming_poll(db, "Reopened", "has reopened the poll for")

    :booked if is_reader_booked => @naming_poll(db, "Booked", "has booked a time for")
    :booked if saved?.status == :closed =>
      @naming_poll(db, "Booked without you", "has booked a time for", " It was booked without you.")
    :new_details if is_reader_booked =>
      @naming_poll(db, "Changed", "has changed the details of", @place_line(db))
    :joined if is_actor_booked == true => @naming_poll(db, "Joined", "has joined")
    :dropped_out if is_actor_booked == false =>
      @naming_poll(db, "Dropped out", "has dropped out of")
    :searching if booked?.is_searching(now) == true => @naming_poll(
      db,
      "May move",
      "is looking for a new time for",
      " The meeting still stands, unless you hear that it has moved.",
    )

    :moved if is_reader_booked =>
      @naming_poll(db, "Moved", "has moved", " You're booked for its new time.")
    :moved if saved?.status == :closed =>
      @naming_poll(db, "Moved without you", "has moved", " It has moved without you.")
    :moved => @giving_lost_time(
      db,
      "Moved",
      lost => "Your {lost} has moved, so you're no longer expected then.",
    )

    :canceled if saved?.status == :canceled => @naming_poll(db, "Canceled", "has canceled")
    :canceled => @giving_lost_time(db, "Canceled", lost => "Your {lost} has been canceled.")

    // This never names the poll, even if they've been invited again.
    :removed => @giving_lost_time(
      db,
      "No longer expected",
      lost => "You're no longer expected at your {lost}.",
    )

    :stranded if db.is_stranded(@poll_id, now) => @about_last_time(db)

    // These are out of date. They're listed so that new news doesn't compile without its words.
    :invited | :invited_late | :more_times | :reopened | :booked | :new_details => none
    :joined | :dropped_out | :searching | :stranded => none
  }
}

// The mail reads "Ann has joined “Talk”.", where the action is "has joined", and then has `more`.
fn Notice.naming_poll(self, db: State, label: Str, action: Str, more: Str = "") -> Letter {
  (actor, subject) = (account.name_of(db, @actor(db)), @subject(db))
  Letter { subject: "{label}: {subject}", text: "{actor} {action} “{subject}”.{more}" }
}

// The poll has moved on, or is no longer theirs to see, but whoever was booked still mustn't turn
// up. Returns none for a reader who had no booking to lose.
fn Notice.giving_lost_time(self, db: State, label: Str, sentence: fn(Str) -> Text) -> Letter? {
  start = try @freed_start
  clock = time.time_of_day(start)
  when = "{time.date(start)} at {clock.hour.zero_pad(2)}:{clock.minute.zero_pad(2)} UTC"

  // It mustn't seem to call off another meeting that they have then.
  (lost, more) = if db.subject_booked_at(@person_id, start) is some(subject) {
    (
      "earlier booking for {when}",
      " You're still booked for “{on_one_line(subject)}” at that time.",
    )
  } else {
    ("meeting on {when}", "")
  }

  Letter { subject: "{label}: your {lost}", text: "{sentence(lost)}{more}", links_to_poll: false }
}

fn Notice.about_last_time(self, db: State) -> Letter {
  cause = @cause else panic("a stranding is saved with its cause")
  (subject, why) = (@subject(db), explain(db, @person_id, account.name_of(db, @actor(db)), cause))
  Letter {
    subject: "No workable time: {subject}",
    text: "“{subject}” has no workable time left. {why}",
  }
}

// This names nobody, since whoever booked, joined or moved the meeting is on its guest list.
const hidden_cause = "Another meeting took its last one. "
  + "The poll shows whose answers are suspended, so you can ask them."

fn explain(db: State, reader_id: Str, actor: Str, cause: Cause) -> Text {
  claim succeeds and (db.is_part_of(reader_id, cause.poll_id) or result == hidden_cause)

  about = db.topic_for(reader_id, cause.poll_id) catch _ { return hidden_cause }
  subject = on_one_line(about.subject)
  organizer_id = db.poll_for(reader_id, cause.poll_id).organizer_id
  organizer = if organizer_id == reader_id { "you" } else { account.name_of(db, organizer_id) }
  action = match cause.news {
    :booked => "has booked a time for"
    :joined => "has joined"
    :moved => "has moved"
    else => panic("nothing else books anyone")
  }

  "{actor} {action} “{subject}”, which took its last one. That meeting is organized by {organizer}."
}

// These fail for a reader who isn't part of the poll.

fn Notice.actor(self, db: State) -> Text {
  @actor_id else db.poll_for(@person_id, @poll_id).organizer_id
}

fn Notice.subject(self, db: State) -> Text {
  on_one_line(db.topic_for(@person_id, @poll_id).subject)
}

fn Notice.place_line(self, db: State) -> Text {
  place = on_one_line(db.topic_for(@person_id, @poll_id).place)
  if place.is_empty() { "" } else { "\n\nPlace: {place}" }
}

fn on_one_line(text: Str) -> Text { text.words().list().join(" ") }
