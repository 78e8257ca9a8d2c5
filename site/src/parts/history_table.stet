// All of one pupil's slips and lessons, with the latest first.
import fields
import icons { Icon }
import locale
import messages
import time
import extra/data_table
import widgets/dialog
import ../rules/entries { Entry, Lesson }
import ../rules/progress { Effect, effects_of }
import ../rules/pupils { Pupil, with_moves_settled }
import ../rules/slips { Slip }
import ../store
import ./result { Result }
import ./titles { title }

table Say                         | text: Literal? {
  label                           | `Slips`
  day                             | `Day`
  skill                           | `Skill`
  code                            | `Code`
  missed                          | `Missed`
  result                          | `Result`
  check(skill: Text)              | `Helper check: {skill}`
  empty                           | `No slips have been printed for this pupil yet.`
  lesson(skill: Text)             | `Lesson: {skill}`
  take_back                       | `Take back`
  take_back_question(skill: Text) | `Take back this lesson on {skill}?`
  take_back_detail                | `The pupil's slips will count as if it hadn't been given.`
  take_back_yes                   | `Take it back`
}

Say is translated

// `position` is the entry's place in the history as it counts. A lesson has no code.
data Row { position: Size, day: time.Date, skill: Text, code: Text, missed: Text }
Row is fields.Fields

fn row_for(position: Size, slip: Slip) -> Row {
  skill = title(slip.code.skill)
  Row {
    position,
    day: slip.day,
    skill: if slip.is_check { say(:check(skill)) } else { skill },
    code: slip.code.printed(),
    missed: if slip.outcome is :marked(missed) { missed.map(it => "{it}").join(", ") } else { "" },
  }
}

fn rows_for(counted: [Entry]) -> List<Row> {
  var rows = List<Row>()
  for position, entry in reverse counted {
    match entry {
      :slip(slip) => rows.push(row_for(position, slip))
      :lesson(lesson) => {
        skill = say(:lesson(title(lesson.skill)))
        rows.push(Row { position, day: lesson.day, skill, code: "", missed: "" })
      }
      :placed(_) | :moved_back(_, _) => {}
    }
  }

  rows
}

// Entries that are alike keep their order as they're counted.
fn position_in_history(pupil: Pupil, counted: [Entry], position: Size) -> Size {
  entry = counted[position]
  alike = List.filled_by(pupil.history.size, i => i).filter(i => pupil.history[i] == entry)
  alike[counted[..position].count(other => other == entry)]
}

action take_back(pupil_id: Int, position: Size, lesson: Lesson) {
  skip if running

  if await dialog.confirm(
    say(:take_back_question(title(lesson.skill))),
    detail: say(:take_back_detail),
    accept: say(:take_back_yes),
  ) {
    store.take_back_lesson(pupil_id, position, lesson)
  }
}

pub view HistoryTable(pupil: Pupil) {
  live counted = with_moves_settled(pupil.history)
  live rows = rows_for(@counted)
  live effects = effects_of(@counted)
  live columns = [
    data_table.column("day", say(:day), width: 140),
    data_table.column("skill", say(:skill), cell_class: "wrap"),
    data_table.column("code", say(:code), sortable: false, width: 120),
    data_table.column("missed", say(:missed), sortable: false, cell_class: "wrap"),
    data_table.column("result", say(:result), width: 380, cell_class: "wrap", has_data: false),
  ]
  live table = data_table.table(@rows, row => "{row.position}", @columns, is_paged: false)

  <data_table.Table table={@table} label={say(:label)} empty={say(:empty)}>
    view cell(row, field) {
      entry = @counted.get(row.position) else return
      match (field, entry) {
        ("day", :slip(_)) => <a href="#mark/{row.day}">{locale.date(row.day)}</a>
        ("day", _) => "{locale.date(row.day)}"
        ("code", :slip(_)) => <a class="code" href="#code/{row.code}">{row.code}</a>
        ("result", :slip(slip)) => <Result slip={slip} effect={@effects[row.position]}/>
        ("result", :lesson(lesson)) => <button
          class="small"
          on.click={take_back(pupil.id, position_in_history(pupil, @counted, row.position), lesson)}
        >
          <Icon name={icons.undo_2}/>{say(:take_back)}
        </button>
        else => "{@table.cell_text(row, field)}"
      }
    }
  </data_table.Table>
}
