// What the server saves, and the rules that it follows. Rows are held in memory, and each change is
// synced to a log on disk before the reply is sent.
part access
part bookings
part competition
part rules
part stranding
part timetable

import calls
import server/backend { Tx }
import server/members { Members }
import server/private_rows { Private }
import server/saved_state
import server/store
import ../share/schedule { Answer, Span, max_minutes }
import ../share/turnout { Reply, Turnout, accepts }
import ./allowance { Allowance }
import ./diary { Diary }
import ./losses { Viewpoint }
import ./meeting { Meeting, MeetingIndexes, short_minutes }
import ./names { is_someone_elses }
import ./notices { Cause, News }
import ./poll { Guest, Poll, PollIndexes }
import ./rivals { PollLink, Rival, RivalTime }
import ./roles { Role }
import ./topic { Topic }

// A form shows the message that follows each `where`.
pub type UserName = Text
  where not it.is_blank() and it.char_count() <= 100, "Enter a name of up to 100 characters."

// Other modules can only read the tables that aren't `pub` through this module's parts.
pub type State {
  // By user id. Show these to others, and not email addresses.
  pub names: store.Table<Text, UserName> = store.Table(),
  polls: store.Table<Text, Poll, store.InMemory, PollIndexes> = store.Table(),  // by id
  // By the poll's id, which is also each row's owner.
  topics: store.Table<Text, Private<Topic>> = store.Table(),
  // By the poll's id.
  meetings: store.Table<Text, Meeting, store.InMemory, MeetingIndexes> = store.Table(),
  pub allowances: store.Table<Text, Allowance> = store.Table(),  // by the sender's id
}

pub State is store.Tables

pub const database = saved_state.Database<State>.new()

// Users sign in with an email address that they've shown is theirs. Their session is in a cookie.
pub const store_options: saved_state.Options = saved_state.Options {
  members: members.Options {
    token_transport: :cookie,
    names: :confirmed_emails,
    // So that an admin who leaves can be removed by another. Any admin can then demote or disable
    // the rest.
    top_role: Role.admin.rank(),
  },
}

pub State is saved_state.Stored {
  keeps_members = true
  keeps_jobs = true
  staff_role = Role.staff.rank()  // The lowest rank for an export that takes `Staff`.

  // This runs after every change, whichever mutation, job or sign-up made it. If a rule is broken,
  // nothing is saved.
  fn rules(before: State, after: State, edit tx: saved_state.Tx) {
    // A new table won't compile until it's listed here. Give it a rule, or write `name: _`.
    State { names, polls: _, topics: _, meetings: _, allowances: _ } = after

    only_own_name = names.all_changes(before.names, (member_id, _, _) => member_id == tx.user_id)
    tx.guard_rule(
      "only staff can set someone else's name",
      only_own_name or tx.role >= Role.staff.rank(),
    )

    are_distinct = names.all_changes(before.names, (member_id, _, name) => {
      not is_someone_elses(after, member_id, name else return true)
    })

    tx.guard_rule("nobody gets a name that someone else has", are_distinct)

    // rules.stet has the rest. Each is tested as a change is saved, and proved of every mutation.
    kept_organizers = tx.keeps_rule(
      "only its organizer starts or changes a poll, unless they've left and it's being canceled",
      only_organizers_change_polls(before, after, tx.members, tx.user_id, tx.now),
    )
    proved require kept_organizers

    kept_topics = tx.keeps_rule(
      "only its organizer says what a poll is about",
      only_organizers_set_topics(before, after, tx.user_id),
    )
    proved require kept_topics

    kept_answers = tx.keeps_rule(
      "nobody answers for anyone else",
      others_answers_are_untouched(before, after, tx.user_id),
    )
    proved require kept_answers

    kept_lengths = tx.keeps_rule("a poll's length never changes", lengths_are_fixed(before, after))
    proved require kept_lengths

    kept_settled = tx.keeps_rule(
      "a poll that isn't open or searching only changes in who comes, until its meeting begins",
      settled_polls_stay_settled(before, after, tx.now),
    )
    proved require kept_settled

    kept_people = tx.keeps_rule(
      "people only join or leave a meeting by their own choice, and before it begins",
      people_come_and_go_by_choice(before, after, tx.user_id, tx.now),
    )
    proved require kept_people

    kept_times = tx.keeps_rule(
      "only its organizer searches or moves a meeting, and a search never costs it its time",
      meetings_keep_their_times(before, after, tx.user_id),
    )
    proved require kept_times

    kept_canceled = tx.keeps_rule(
      "a canceled meeting keeps the time that it had, until its poll is reopened",
      canceled_meetings_keep_their_times(before, after),
    )
    proved require kept_canceled

    kept_closing = tx.keeps_rule(
      "a meeting is one that its people accepted, with everyone who is required",
      new_times_are_upcoming_and_allowed(before, after, tx.now),
    )
    proved require kept_closing

    kept_leavers_out = tx.keeps_rule(
      "nobody gets booked while their account is disabled",
      no_disabled_account_is_booked(before, after, tx.members),
    )
    proved require kept_leavers_out

    // A rule only looks at the rows that changed, but this is about all of them.
    if not tx.skips_proof {
      proved require if before.is_valid() { after.is_valid() }
    }
  }

  // These are proved too, and a release tests them on the rows that it starts with.
  fn invariants(before: State, after: State, edit checks: saved_state.Checks) {
    kept_in_step =
      checks.keeps_rule("just the closed polls have meetings", meetings_match_polls(before, after))
    proved require kept_in_step

    // A change to a meeting only keeps these two if they held before it, so they're proved as part
    // of `is_valid`, at the end of `rules`.
    checks.guard_rule("nobody is booked twice at once", new_meetings_are_clear(before, after))
    checks.guard_rule(
      "a meeting stays one that its people accept, with everyone who is required",
      changes_leave_meetings_allowed(before, after),
    )
  }
}

// ## Changing rows

pub fn State.add_poll(edit self, id: Str, take new_poll: Poll) { @polls.insert(id, new_poll) }
pub fn State.put_poll(edit self, id: Str, take changed: Poll) { @polls.put(id, changed) }

pub fn State.put_topic(edit self, id: Str, take changed: Topic) {
  @topics.put(id, Private(id, changed))
}

pub fn State.remove_poll(edit self, id: Str) {
  @polls.remove(id)
  @topics.remove(id)
}
