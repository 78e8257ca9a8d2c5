// A row for each pupil, with their slip and their helper.
import fields
import icons { Icon }
import messages
import extra/data_table
import ../rules/plan { Assignment }
import ./reason_label { ReasonLabel }
import ./slip_title { slip_title }

table Say            | text: Literal? {
  label              | `Who gets which slip`
  pupil              | `Pupil`
  slip               | `Slip`
  helper             | `Helper`
  choose(name: Text) | `Print a slip for {name}`
  all                | `Tick all`
  nobody             | `Untick all`
  hint               | `Untick anyone who'll be away.`
  reprint_hint       | `Tick just the slips that you need to print now.`
  left_out           | `No slip`
  outdated           | `Printed before their latest move`
  marked             | `Already marked`
  absent             | `Absent`
}

Say is translated

data Row { id: Int, name: Text, position: Size }
Row is fields.Fields

// `on.tick` has a pupil's id, and whether they're to be ticked.
pub view PlanTable(plan: List<Assignment>, on.tick: (Int, Bool)) {
  live rows =
    List.filled_by(plan.size, i => Row { id: plan[i].pupil_id, name: plan[i].name, position: i })
  live columns = [
    data_table.column("name", say(:pupil), sortable: false, cell_class: "wrap"),
    data_table.column("slip", say(:slip), width: 280, cell_class: "wrap", has_data: false),
    data_table.column("helper", say(:helper), cell_class: "wrap", has_data: false),
  ]
  live table = data_table.table(@rows, row => "{row.id}", @columns, is_paged: false)
  live is_everyone = plan.all(assignment => assignment.is_chosen)

  fn tick_everyone(is_ticked: Bool) {
    for own in plan { on.tick((own.pupil_id, is_ticked)) }
  }

  <div class="row">
    <span class="muted">
      {say(if plan.any(it => it.is_printed) { :reprint_hint } else { :hint })}
    </span>
    <button class="small ghost end" on.click={tick_everyone(not @is_everyone)}>
      {say(if @is_everyone { :nobody } else { :all })}
    </button>
  </div>
  <div class="card table-card">
    <data_table.Table table={@table} label={say(:label)}>
      view cell(row, field) {
        assignment = plan.get(row.position) else return
        match field {
          "name" => <label class="pupil">
            <input
              type="checkbox"
              aria-label={say(:choose(row.name))}
              checked={assignment.is_chosen}
              on.change={on.tick((row.id, checked))}
            />
            {row.name}
          </label>
          "slip" => <SlipCell assignment={assignment}/>
          else => if assignment.helper is some(helper) {
            <span class="helper"><Icon name={icons.star}/>{helper.name}</span>
          }
        }
      }
    </data_table.Table>
  </div>
}

view SlipCell(assignment: Assignment) {
  if not assignment.is_chosen and not assignment.is_printed {
    <span class="muted">{say(:left_out)}</span>
    return
  }

  <div class="slip-cell">
    <span>{slip_title(assignment.slip)}</span>
    match assignment.slip.outcome {
      :marked(_) => <span class="status">{say(:marked)}</span>
      :absent => <span class="status">{say(:absent)}</span>
      :unmarked if assignment.is_outdated => <span class="status warning">{say(:outdated)}</span>
      :unmarked => <ReasonLabel reason={assignment.reason}/>
    }
    if assignment.check is some(check) {
      <span class="badge">{slip_title(check)}</span>
    }
  </div>
}
