// Everyone's answers, with a row for each guest and a column for each time.
import fields
import icons { Icon }
import locale
import extra/data_table
import ../../share/schedule { max_guests }
import ../../share/turnout { Reply }
import ../../src/poll_page { PollPage }
import ./answer_look { AnswerIcon }
import ./disabled_mark { DisabledMark }
import ./when

data Row { id: Text, name: Text, need: Text, is_disabled: Bool }

Row is fields.Fields

pub view AnswerTable(poll: PollPage) {
  live rows = poll.guests.sorted_by(it => not it.is_required).map(it => {
    Row {
      id: it.id,
      name: it.name,
      need: if it.is_required { "Required" } else { "Optional" },
      is_disabled: it.is_disabled,
    }
  })

  live columns = columns_for(poll)
  live table =
    data_table.table(@rows, row => row.id, @columns, data_table.Query { page_size: max_guests })

  <section class="card stack">
    <h2>"Everyone's answers"</h2>
    <data_table.Table
      table={@table}
      label="Everyone's answers"
      cards={false}
      class="pin-first answer-table"
    >
      view cell(row, field) {
        if poll.times.first_where(it => field_for(it.plan.start) == field) is some(time) {
          <Mark reply={time.turnout.reply_of(row.id)}/>
        } else {
          "{row.name} " <small class="need">{row.need}</small>
          <DisabledMark is_disabled={row.is_disabled}/>
        }
      }
    </data_table.Table>
  </section>
}

fn field_for(start: Moment) -> Text { "time_{start.seconds()}" }

fn columns_for(poll: PollPage) -> List<data_table.Column> {
  times = poll.times.map(time => {
    start = time.plan.start
    data_table.column(
      field_for(start),
      "{when.day(start)}\n{locale.moment_time(start)}",
      has_data: false,
    )
  })

  [data_table.column("name", "Guest", sortable: false, cell_class: "wrap")] + times
}

view Mark(reply: Reply?) {
  if reply is some(Reply { answer: some(answer), is_suspended, .. }) {
    if is_suspended {
      <span class="mark suspended" data-tip="They're booked elsewhere at this time.">
        <Icon name={icons.circle_pause}/>"{answer_look.label(answer)}, suspended"
      </span>
    } else {
      <span class="mark answer-{answer.name}">
        <AnswerIcon answer={answer}/>{answer_look.label(answer)}
      </span>
    }
  } else {
    <span class="mark muted">"No answer"</span>
  }
}
