// Finished polls, to search and sort.
import locale
import extra/data_table { DataTable, FilterOption, column }
import ../../src/archive { Outcome }
import ./layout { Shell }

table describe(outcome: Outcome) -> Str {
  :held               => "Held"
  :booked_without_you => "Booked without you"
  :canceled           => "Canceled"
  :lapsed             => "Ran out of times"
}

view ArchiveScreen() at "/archive" in Shell {
  live polls = await Server.archive.list()
  live columns = [
    column("subject", "Subject", cell_class: "wrap"),
    column("organizer", "Organizer"),
    column("outcome", "Outcome", options: Outcome.all.map(it => FilterOption {
      value: it.name,
      label: describe(it),
    })),
    column("date", "Date"),
  ]
  live table = data_table.table(@polls, poll => poll.id, @columns, default_sort: "-date")

  <title>"Archive"</title>
  <header>
    <hgroup><h1>"Archive"</h1><p>"Polls and meetings that no longer need you."</p></hgroup>
  </header>
  <div class="card">
    <DataTable table={@table} label="Archive" empty="Nothing has finished yet.">
      view cell(poll, field) {
        match field {
          "subject" => <a class="row-link" href="/polls/{poll.id}">{poll.subject}</a>
          "outcome" => <span class="badge" class.success={poll.outcome == :held}>
            {describe(poll.outcome)}
          </span>
          "date" => "{locale.moment_date(poll.date)}"
          else => "{@table.cell_text(poll, field)}"
        }
      }
    </DataTable>
  </div>
}
