// The list of pupils, with the form that adds one.
import fields
import icons { Icon }
import messages
import extra/data_table
import ../parts/backup { BackupButtons }
import ../parts/pupil_form { Details, Draft, PupilForm }
import ../rules/progress { Reason }
import ../rules/pupils { Pupil }
import ../rules/skills { Skill }
import ../store
import ../parts/reason_label { ReasonLabel }
import ../parts/titles { title }

table Say            | text: Literal? {
  heading            | `The class`
  count(pupils: Int) | `{pupils, plural, =0 {No pupils yet} one {# pupil} other {# pupils}}`
  name               | `Name`
  age                | `Age`
  skill              | `Working on`
  progress           | `How it's going`
  mastered           | `Mastered`
  print              | `Go to their slips`
  add_heading        | `Add a pupil`
  add_hint           | `A rough guess at the skill will do. The slips find each child's level from there.`
  add                | `Add pupil`
}

Say is translated

data Row { id: Int, name: Text, age: Int, skill: Skill, reason: Reason, mastered: Int }
Row is fields.Fields

fn row_for(pupil: Pupil, year: Int) -> Row {
  standing = pupil.standing()
  Row {
    id: pupil.id,
    name: pupil.name,
    age: year - pupil.born,
    skill: standing.next_skill(),
    reason: standing.reason(),
    mastered: Skill.all.count(skill => standing.has_mastered(skill)),
  }
}

pub view Roster() {
  <header>
    <hgroup><h1>{say(:heading)}</h1><p>{say(:count(store.school.pupils.size))}</p></hgroup>
    <BackupButtons/>
  </header>
  <div class="with-side">
    <NewPupil/>
    if not store.school.pupils.is_empty() {
      <div class="stack">
        <div class="card table-card"><PupilTable/></div>
        <p><a class="button" href="#print">{say(:print)}<Icon name={icons.arrow_right}/></a></p>
      </div>
    }
  </div>
}

view PupilTable() {
  live rows = store.school.by_age().map(pupil => row_for(pupil, store.today.year))
  live columns = [
    data_table.column("name", say(:name), cell_class: "wrap"),
    data_table.column("age", say(:age), width: 90),
    data_table.column("skill", say(:skill), width: 200, cell_class: "wrap"),
    data_table.column("progress", say(:progress), width: 240, cell_class: "wrap", has_data: false),
    data_table.column("mastered", say(:mastered), width: 110),
  ]
  live table = data_table.table(@rows, row => "{row.id}", @columns, is_paged: false)

  <data_table.Table table={@table} label={say(:heading)}>
    view cell(row, field) {
      match field {
        "name" => <a class="row-link" href="#pupil/{row.id}">{row.name}</a>
        "skill" => "{title(row.skill)}"
        "progress" => <ReasonLabel reason={row.reason}/>
        else => "{@table.cell_text(row, field)}"
      }
    }
  </data_table.Table>
}

view NewPupil() {
  var draft = Draft {}

  fn add(details: Details) {
    store.enroll(details.name, details.born, details.skill)
    @draft = Draft {}
    Window.focus("pupil-name")
  }

  <section class="card stack">
    <h2>{say(:add_heading)}</h2>
    <p class="muted">{say(:add_hint)}</p>
    <PupilForm draft={edit @draft} on.save={add(value)}>
      <button class="primary">{say(:add)}</button>
    </PupilForm>
  </section>
}
