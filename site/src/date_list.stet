// The table of dates that fit. It always shows the page that has the chosen one.
import fields
import extra/data_table { Query }
import ./calendar { Calendar, Day, weekday_of }
import ./clues { Clues }
import ./reading { answers, letter_readings }
import ./wording { day_and_month_text, short_date_text, written_years_text }

const smallest_page = 10

data Candidate { day: Day }
pub Candidate is fields.Fields

// `chosen` is a position in `days`.
pub view DateList(clues: Clues, days: [Day], chosen: Int, on.choose: Day) {
  var page_size = 25
  live query = Query { page: chosen / @page_size + 1, page_size: @page_size }
  live columns = columns_for(clues)

  // There can be half a million dates, so the table is handed one page, as if by a server.
  live rows = @query.page_of(days).rows.map(day => Candidate { day })
  live table = data_table.table(
    @rows,
    row => "{row.day}",
    @columns,
    @query,
    server_total: days.size,
    on.query: turn_to(value),
  )

  fn turn_to(wanted: Query) {
    if wanted.page_size != @page_size {
      @page_size = wanted.page_size
    } else if days.get(wanted.offset()) is some(day) {
      on.choose(day)
    }
  }

  <section id="dates" class="panel">
    <h2>"The dates"</h2>
    <data_table.Table table={@table} label="Dates that fit" cards={false}>
      view cell(row, field) {
        match field {
          "real" => <button
            class="plain row-link"
            aria-current={if days.get(chosen) == row.day { "true" }}
            on.click={on.choose(row.day)}
          >
            {real_date(row.day)}
          </button>
          "written" => <Written clues={clues} day={row.day}/>
          else => "{waits(clues, row.day)}"
        }
      }
    </data_table.Table>
    if days.size > smallest_page { <data_table.Footer table={@table}/> }
  </section>
}

view Written(clues: Clues, day: Day) {
  for reading in letter_readings(clues, day) key reading.calendar {
    <div class="written in-{reading.calendar.name}">
      "{day_and_month_text(reading.date)} {written_years_text(reading)} "
      <span class="calendar">{reading.calendar.label}</span>
    </div>
  }
}

fn columns_for(clues: Clues) -> List<data_table.Column> {
  var columns: List<data_table.Column> = [
    column("real", "In our calendar"),
    column("written", "As written"),
  ]
  if clues.reply is not none { columns.push(column("reply", "Delay")) }
  columns
}

fn column(field: Str, label: Str) -> data_table.Column {
  data_table.column(field, label, sortable: false, has_data: false)
}

fn real_date(day: Day) -> Text {
  "{weekday_of(day).short_label} {short_date_text(Calendar.gregorian.date_of(day))}"
}

fn waits(clues: Clues, day: Day) -> Text {
  replies = answers(clues, day)
  soonest = ((replies.first() else return "") - day).with_noun("day", "days")
  if replies.size == 1 { soonest } else { "{soonest} or more" }
}
