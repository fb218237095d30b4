// Plays long runs of changes to two polls that compete for three people, against the server and
// against a plain model of the rules in NOTES.md. The model shares no code with the server.
import calls { Seen }
import random
import server/scenarios
import ./archive
import ./attending
import ./closing
import ./decisions { Plan }
import ./helpers { Member, in_an_outage, mail_to, march, member }
import ./main { play }
import ./moving
import ./poll_page { PollPage }

// The weights let meetings get booked, changed and moved between cancelings.
table Action    | weight: Size {
  accept        | 10
  refuse        | 1
  add_time      | 4
  remove_time   | 1
  close         | 4
  cancel        | 1
  reopen        | 3
  join          | 2
  decline       | 1
  drop_out      | 2
  invite        | 3
  make_required | 1
  make_optional | 2
  remove        | 1
  search        | 4
  keep          | 1
  move          | 4
}

// People, polls and half hours are numbered. Each poll has its organizer's number. Meetings last an
// hour, so neighboring times overlap.
data Step { action: Action, poll: Int, person: Int, time: Int }

fn start_of(time: Int) -> Moment { march(8, 9, 30 * time) }

data Model {
  times: List<Int>,
  guests: List<Int> = [0, 1, 2],
  required: List<Int>,
  accepts: Map<(Int, Int), Bool> = Map(),  // by person and time
  is_canceled: Bool = false,
  booked: Int? = none,
  booked_when_canceled: Int? = none,
  coming: List<Int> = [],
  is_searching: Bool = false,
}

fn Model.is_open(self) -> Bool { not @is_canceled and @booked is none }

fn Model.asks_about(self, time: Int) -> Bool {
  (@is_open() or @is_searching) and @times.has(time) and @booked != time
}

fn Model.holds(self, person: Int, time: Int) -> Bool {
  @booked is some(booked) and (booked - time).abs() < 2 and @coming.has(person)
}

fn Model.is_suspended(self, other: Model, person: Int, time: Int) -> Bool {
  @accepts.get((person, time)) == true and other.holds(person, time)
}

fn Model.workable_times(self, other: Model) -> Int {
  @times.count(time => {
    left =
      @guests.filter(it => @accepts.get((it, time)) != false and not @is_suspended(other, it, time))
    not left.is_empty() and @required.all(it => left.has(it))
  })
}

fn Step.is_booking_by_other_than(self, person: Int) -> Bool {
  (@action is :close | :move and @poll != person) or (@action == :join and @person != person)
}

// Returns none if the step is to be refused.
fn Model.after(self, other: Model, step: Step) -> Model? {
  var changed = copy self
  if changed.apply(other, step) { changed } else { none }
}

// Returns false for a step that's to be refused, which may then have been half applied.
fn Model.apply(edit self, other: Model, step: Step) -> Bool {
  Step { action, poll: organizer, person, time } = step
  (is_guest, is_coming) = (@guests.has(person), @coming.has(person))
  match action {
    :accept | :refuse => {
      @accepts[(person, time)] = action == :accept
      is_guest and @asks_about(time)
    }
    :add_time => {
      if @times.has(time) { return false }
      @times.push(time)
      if @required.has(organizer) { @accepts[(organizer, time)] = true }
      @asks_about(time)
    }
    :remove_time => {
      if not (@is_open() or @is_searching) or @booked == time { return false }
      @times.retain(it => it != time)
      @accepts.retain((key, _) => key.1 != time)
      not @times.is_empty()
    }
    :close | :move => {
      if not @asks_about(time) or @is_searching != (action == :move) { return false }
      free = @guests.filter(it => @accepts.get((it, time)) == true and not other.holds(it, time))
      self = Model { ..self, booked: time, coming: free, is_searching: false }
      not @coming.is_empty() and @required.all(it => @coming.has(it))
    }
    :cancel => {
      if @is_canceled { return false }
      @booked_when_canceled = @booked
      self = Model { ..self, is_canceled: true, booked: none, coming: [], is_searching: false }
      true
    }
    :reopen => replace(edit @is_canceled, false)
    :join => {
      booked = @booked else return false
      @accepts[(person, booked)] = true
      @coming.push(person)
      is_guest and not is_coming and not other.holds(person, booked)
    }
    :decline | :drop_out => {
      booked = @booked else return false
      @accepts[(person, booked)] = false
      @coming.retain(it => it != person)
      is_guest
        and is_coming == (action == :drop_out)
        and not @required.has(person)
        and not @coming.is_empty()
    }
    :invite => {
      @guests.push(person)
      not is_guest and not @is_canceled
    }
    :make_required | :make_optional => {
      @required.retain(it => it != person)
      if action == :make_required { @required.push(person) }
      is_guest and not @is_canceled and (action == :make_optional or @is_open() or is_coming)
    }
    :remove => {
      @guests.retain(it => it != person)
      @required.retain(it => it != person)
      @coming.retain(it => it != person)
      @accepts.retain((key, _) => key.0 != person)
      person != organizer and not @is_canceled and (@is_open() or not @coming.is_empty())
    }
    :search => @booked is not none and not replace(edit @is_searching, true)
    :keep => replace(edit @is_searching, false)
  }
}

// This makes the call even where no page would offer it.
fn Step.send(self, people: [Member], id: Text) {
  (organizer, person, start) = (people[@poll], people[@person], start_of(@time))
  page = organizer.page(id)
  unoffered = Plan { poll_id: id, start, attendees: [], warnings: [] }
  plan = Seen.of(page.times.first_where(it => it.plan.start == start)?.plan else unoffered)
  match @action {
    :accept => person.answer(id, start, :yes)
    :refuse => person.answer(id, start, :no)
    :add_time => organizer.add_time(id, start)
    :remove_time => organizer.remove_time(id, start)
    :close => organizer.client.send(Server.closing.close(plan))
    :cancel => organizer.cancel(id)
    :reopen => organizer.reopen(id)
    :join =>
      person.client.send(Server.attending.join(Seen.of(person.page(id).joining else unoffered)))
    :decline => person.decline(id)
    :drop_out => person.drop_out(id)
    :invite => organizer.invite(id, person)
    :make_required => organizer.set_required(id, person, true)
    :make_optional => organizer.set_required(id, person, false)
    :remove => organizer.remove(id, person)
    :search => organizer.search(id)
    :keep => organizer.keep_time(id)
    :move => organizer.client.send(Server.moving.move(plan))
  }
}

fn Model.expect_on(self, page: PollPage, other: Model, people: [Member]) {
  expect page.guests.map(it => (it.id, it.is_required))
    == @guests.map(it => (people[it].id, @required.has(it)))
  expect page.stage.booked_start == @booked.map(start_of)
  expect page.canceled_start
    == if @is_canceled { @booked_when_canceled.map(start_of) } else { none }
  expect (page.booking?.attendees else []).sorted() == @coming.map(it => people[it].id).sorted()
  expect (page.booking?.is_searching == true) == @is_searching

  asked = @times.filter(it => @asks_about(it)).sorted()
  expect page.times.map(it => it.plan.start) == asked.map(start_of)
  for i, time in asked {
    expect page.times[i].turnout.replies.map(
      it => (it.answer.map(answer => answer != :no), it.is_suspended)
    ) == @guests.map(it => (@accepts.get((it, time)), @is_suspended(other, it, time)))
  }

  booked = @booked else return
  expect @required.all(it => @coming.has(it))
  expect @coming.all(it => @accepts.get((it, booked)) == true and not other.holds(it, booked))
}

// A meeting is dated by the time that it has or had, and an open poll by its last time.
fn Model.expect_in_archive(self, reader: Member, id: Str) {
  listed = reader.client.send(Server.archive.list()).first_where(it => it.id == id)
  if @is_canceled {
    expect listed?.date == start_of(@booked_when_canceled else @times.sorted()[@times.size - 1])
  } else if listed is some(row) {
    expect row.date == @booked.map(start_of)
  }
}

// Most steps would be refused, so this favors those that aren't.
fn draw(edit rng: random.Rng, models: [Model], times: Size = 4) -> Step {
  actions = Action.all.flat_map(it => List.filled(it.weight, it))
  action = actions[rng.below(actions.size)]
  tries = List.filled_by(if rng.chance(0.7) { 20 } else { 1 }, _ => {
    Step { action, poll: rng.below(2), person: rng.below(3), time: rng.below(times) }
  })

  tries.first_where(step => models[step.poll].after(models[1 - step.poll], step) is not none)
    else tries[0]
}

// Few steps take a poll's last time, so this favors those that take the first poll's or lead there.
fn draw_for_mail(edit rng: random.Rng, models: [Model]) -> Step {
  tries =
    List.filled_by(if rng.chance(0.7) { 30 } else { 1 }, _ => draw(edit rng, models, times: 3))
  had_time = models[0].workable_times(models[1]) > 0
  tries.max_by(step => {
    changed = models[step.poll].after(models[1 - step.poll], step) else return 0
    (first, second) = if step.poll == 0 { (changed, models[1]) } else { (models[0], changed) }
    if not first.is_open() {
      return if first.is_canceled { 2 } else { 1 }
    }

    if had_time and first.workable_times(second) == 0 and step.poll == 1 { return 100 }
    at_stake = first.accepts.count((key, is_yes) => {
      is_yes
        and first.required.has(key.0)
        and second.times.any(it => second.accepts.get((key.0, it)) == true)
    })

    3 + at_stake
  }) else tries[0]
}

test "the server takes just the changes that the rules allow, and shows and mails what they leave"
    with scenarios {
  set_time_limit(3m)
  seed = each(1..=8)
  is_for_mail = seed > 4
  var rng = random.new(seed)
  play(() => {
    names = ["Ann", "Bo", "Cy"]
    people = names.map(name => member(name))
    ids = [0, 1].map(i => people[i].start_poll("Budget", [start_of(1)], optional: [
      copy people[1 - i],
      copy people[2],
    ]))
    var models = [0, 1].map(i => {
      var model = Model { times: [1], guests: [i, 1 - i, 2], required: [i] }
      model.accepts[(i, 1)] = true
      model
    })

    var taken = Set<Action>(), mails = 0
    for _ in 0..100 {
      var is_owed_mail = [false, false]
      since = in_an_outage(may_mail_nobody: true, () => {
        for _ in 0..5 {
          step = if is_for_mail { draw_for_mail(edit rng, models) } else { draw(edit rng, models) }
          (poll, was) = (step.poll, copy models)
          if models[poll].after(models[1 - poll], step) is some(changed) {
            expect step.send(people, ids[poll]) succeeds
            models[poll] = changed
            taken.add(step.action)
          } else {
            // A broken rule would fail in another way, though it too saves nothing.
            expect step.send(people, ids[poll]) fails e and e.kind is :invalid | :not_found
          }

          models[poll].expect_in_archive(people[poll], ids[poll])
          for i, model in models {
            model.expect_on(people[i].page(ids[i]), models[1 - i], people)
            is_news = step.is_booking_by_other_than(i) and was[i].workable_times(was[1 - i]) > 0
            is_owed_mail[i] = (is_owed_mail[i] or is_news)
              and model.is_open()
              and model.workable_times(models[1 - i]) == 0
          }
        }
      })

      // Each mail is listed by whether it names the meeting.
      for i, name in names {
        sent = mail_to(name, since).filter(it => it.contains("no workable time"))
        is_due = i < 2 and is_owed_mail[i]
        expect sent.map(it => it.contains("organized by"))
          == if is_due { [models[1 - i].guests.has(i)] } else { [] }
        mails += sent.size
      }
    }

    if is_for_mail {
      expect mails >= 5
    } else {
      expect Action.all.filter(it => not taken.has(it)).is_empty()
    }
  })
}
