// Someone's meetings, beside the times that they've offered to open polls.
import ../../src/agenda
import ./layout { Shell }
import ./week_grid { CommitmentBlock, WeekGrid }

view CalendarScreen() at "/calendar" in Shell {
  live commitments = await Server.agenda.mine()

  <title>"Your calendar"</title>
  <header>
    <hgroup>
      <h1>"Your calendar"</h1>
      <p>"Your meetings, and every time that you've offered to an open poll. Only you see this."</p>
    </hgroup>
  </header>
  <div class="stack">
    <WeekGrid spans={@commitments.map(it => it.span)}>
      view block(index) {
        commitment = @commitments.get(index) else return
        <a href="/polls/{commitment.poll_id}"><CommitmentBlock commitment={commitment}/></a>
      }
    </WeekGrid>
  </div>
}
