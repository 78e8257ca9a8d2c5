// All of one pupil's slips, with the latest first.
import fields
import locale
import messages
import time
import extra/data_table
import ../rules/progress { Move, moves_of }
import ../rules/pupils { Pupil }
import ../rules/slips { Slip }
import ./result { Result }
import ./titles { title }

table Say            | text: Literal? {
  label              | `Slips`
  day                | `Day`
  skill              | `Skill`
  code               | `Code`
  missed             | `Missed`
  result             | `Result`
  check(skill: Text) | `Helper check: {skill}`
  empty              | `No slips have been printed for this pupil yet.`
}

Say is translated

// `position` is the slip's place in the history.
data Row { position: Size, day: time.Date, skill: Text, code: Text, missed: Text }
Row is fields.Fields

fn row_for(position: Size, slip: Slip) -> Row {
  skill = title(slip.code.skill)
  Row {
    position,
    day: slip.day,
    skill: if slip.is_check { say(:check(skill)) } else { skill },
    code: slip.code.printed(),
    missed: if slip.outcome is :marked(missed) { missed.map(it => "{it}").join(", ") } else { "" },
  }
}

fn rows_for(pupil: Pupil) -> List<Row> {
  var rows = List<Row>()
  for position, entry in reverse pupil.history {
    if entry is :slip(slip) { rows.push(row_for(position, slip)) }
  }

  rows
}

pub view HistoryTable(pupil: Pupil) {
  live rows = rows_for(pupil)
  live moves = moves_of(pupil.history)
  live columns = [
    data_table.column("day", say(:day), width: 140),
    data_table.column("skill", say(:skill), cell_class: "wrap"),
    data_table.column("code", say(:code), sortable: false, width: 120),
    data_table.column("missed", say(:missed), sortable: false, cell_class: "wrap"),
    data_table.column("result", say(:result), width: 380, cell_class: "wrap", has_data: false),
  ]
  live table = data_table.table(@rows, row => "{row.position}", @columns, is_paged: false)

  <data_table.Table table={@table} label={say(:label)} empty={say(:empty)}>
    view cell(row, field) {
      match field {
        "day" => <a href="#mark/{row.day}">{locale.date(row.day)}</a>
        "code" => <a class="code" href="#code/{row.code}">{row.code}</a>
        "result" => if pupil.history.get(row.position) is some(:slip(slip)) {
          <Result slip={slip} move={@moves[row.position]}/>
        }
        else => "{@table.cell_text(row, field)}"
      }
    }
  </data_table.Table>
}
