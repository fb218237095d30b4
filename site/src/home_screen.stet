// The first screen has someone's open polls, grouped by what they need, and their next meetings.
import icons { Icon }
import ../../src/overview { OpenPoll, UpcomingMeeting }
import ./layout { Shell }
import ./when { DateTile }

table Group | heading: Str {
  to_answer | "Waiting for your answer"
  to_decide | "Waiting for your decision"
  under_way | "Waiting for others"
}

fn group_of(poll: OpenPoll) -> Group {
  if poll.times_to_answer > 0 { return :to_answer }
  is_waiting = poll.best is some(best) and not best.is_agreed
  if poll.is_mine and not is_waiting { :to_decide } else { :under_way }
}

view HomeScreen() at "/" in Shell {
  live current = await Server.overview.current()

  <header>
    <h1>"Your polls"</h1>
    <a class="button primary" href="/new"><Icon name={icons.plus}/>"New poll"</a>
  </header>
  <div class="with-aside">
    <div class="stack spacious">
      if not @current.invitations.is_empty() {
        <section class="stack" aria-label="Meetings to join or decline">
          <h2>"Meetings to join or decline"</h2>
          <ul class="panel">
            for meeting in @current.invitations { <MeetingRow meeting={meeting}/> }
          </ul>
        </section>
      } else if @current.polls.is_empty() {
        <div class="empty card">
          <Icon name={icons.calendar_plus}/>
          <h2>"No open polls"</h2>
          <p>"Start one to find a time. Polls that you're invited to will show up here too."</p>
        </div>
      }
      for group in Group.all {
        polls = @current.polls.filter(it => group_of(it) == group)
        if polls.is_empty() { continue }
        <section class="stack" aria-label={group.heading}>
          <h2>{group.heading}</h2>
          <ul class="panel">
            for poll in polls { <PollRow poll={poll}/> }
          </ul>
        </section>
      }
    </div>
    <aside class="stack">
      <h2>"Your next meetings"</h2>
      if @current.meetings.is_empty() {
        <p class="muted">"Nothing is booked yet."</p>
      } else {
        <ul class="panel">
          for meeting in @current.meetings { <MeetingRow meeting={meeting}/> }
        </ul>
      }
    </aside>
  </div>
}

view PollRow(poll: OpenPoll) {
  <li class="linked">
    <div class="summary">
      <a href="/polls/{poll.id}">{poll.subject}</a>
      <small>
        if poll.is_mine { "Yours" } else { "From {poll.organizer}" }
        " · {poll.people_done} of {poll.people} answered"
        if poll.best is some(best) {
          " · " <span class="best">"Best: {when.start(best.span.start)}"</span>
        }
      </small>
      if poll.booked_start is some(start) {
        <small>"Looking for a new time. The meeting still stands on {when.start(start)}."</small>
      }
    </div>
    <div class="badges"><PollBadges poll={poll}/></div>
  </li>
}

view PollBadges(poll: OpenPoll) {
  if poll.best?.has_warning == true {
    <span class="badge warning">"Competes with another poll"</span>
  }
  if poll.workable_times == 0 {
    if poll.booked_start is none {
      <span class="badge danger">"No workable time"</span>
    } else {
      <span class="badge">"No new time yet"</span>
    }
  } else if poll.times_to_answer > 0 {
    <span class="badge primary">"{poll.times_to_answer.with_noun("time", "times")} to answer"</span>
  } else if poll.best?.is_agreed == true {
    <span class="badge success">
      if poll.booked_start is none { "Ready to book" } else { "Ready to move" }
    </span>
  } else {
    <span class="badge">{poll.workable_times.with_noun("workable time", "workable times")}</span>
  }
}

view MeetingRow(meeting: UpcomingMeeting) {
  <li class="linked">
    <DateTile at={meeting.span.start}/>
    <div class="summary beside">
      <a href="/polls/{meeting.id}">{meeting.subject}</a>
      <small>{when.hours(meeting.span)}</small>
      if not meeting.place.is_blank() { <small>{meeting.place}</small> }
    </div>
  </li>
}
