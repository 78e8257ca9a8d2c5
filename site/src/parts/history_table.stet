// All of one pupil's slips and lessons, with the latest first.
import fields
import icons { Icon }
import locale
import messages
import time
import extra/data_table
import widgets/dialog
import ../rules/entries { Lesson }
import ../rules/pupils { Listed, Pupil }
import ../rules/slips { Slip }
import ../store
import ./result { Result }
import ./slip_title { slip_title }
import ./titles { title }

table Say                         | text: Literal? {
  label                           | `Slips`
  day                             | `Day`
  skill                           | `Skill`
  code                            | `Code`
  missed                          | `Missed`
  result                          | `Result`
  empty                           | `No slips have been printed for this pupil yet.`
  lesson(skill: Text)             | `Lesson: {skill}`
  take_back                       | `Take back`
  take_back_question(skill: Text) | `Take back this lesson on {skill}?`
  take_back_detail                | `The pupil's slips will count as if it hadn't been given.`
  take_back_yes                   | `Take it back`
}

Say is translated

// `at` is the row's place in the pupil's timeline. A lesson has no code.
data Row { at: Size, day: time.Date, skill: Text, code: Text = "", missed: Text = "" }
Row is fields.Fields

fn row_for(at: Size, listed: Listed) -> Row {
  match listed {
    :slip(slip, _) => Row {
      at,
      day: slip.day,
      skill: slip_title(slip),
      code: slip.code.printed(),
      missed: misses_of(slip),
    }
    :lesson(lesson, _) => Row { at, day: lesson.day, skill: say(:lesson(title(lesson.skill))) }
  }
}

fn misses_of(slip: Slip) -> Text {
  if slip.outcome is :marked(missed) { missed.map(it => "{it}").join(", ") } else { "" }
}

action take_back(pupil_id: Int, position: Size, lesson: Lesson) {
  skip if running

  if await dialog.confirm(
    say(:take_back_question(title(lesson.skill))),
    detail: say(:take_back_detail),
    accept: say(:take_back_yes),
  ) {
    store.take_back_lesson(pupil_id, position, lesson)
  }
}

pub view HistoryTable(pupil: Pupil) {
  live timeline = pupil.timeline()
  live rows = List.filled_by(@timeline.size, at => row_for(at, @timeline[at])).reversed()
  live columns = [
    data_table.column("day", say(:day), width: 140),
    data_table.column("skill", say(:skill), cell_class: "wrap"),
    data_table.column("code", say(:code), sortable: false, width: 120),
    data_table.column("missed", say(:missed), sortable: false, cell_class: "wrap"),
    data_table.column("result", say(:result), width: 380, cell_class: "wrap", has_data: false),
  ]
  live table = data_table.table(@rows, row => "{row.at}", @columns, is_paged: false)

  <data_table.Table table={@table} label={say(:label)} empty={say(:empty)}>
    view cell(row, field) {
      listed = @timeline.get(row.at) else return
      match (field, listed) {
        ("day", :slip(_, _)) => <a href="#mark/{row.day}">{locale.date(row.day)}</a>
        ("day", _) => "{locale.date(row.day)}"
        ("code", :slip(_, _)) => <a class="code" href="#code/{row.code}">{row.code}</a>
        ("result", :slip(slip, effect)) => <Result slip={slip} effect={effect}/>
        ("result", :lesson(lesson, position)) => <button
          class="small"
          on.click={take_back(pupil.id, position, lesson)}
        >
          <Icon name={icons.undo_2}/>{say(:take_back)}
        </button>
        else => "{@table.cell_text(row, field)}"
      }
    }
  </data_table.Table>
}
