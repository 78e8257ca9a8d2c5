// One pupil: where they are on the map, and the slips that took them there.
import icons { Icon }
import messages
import router
import widgets/dialog
import ../parts/history_table { HistoryTable }
import ../parts/pupil_form { Details, Draft, PupilForm }
import ../parts/reason_label { ReasonLabel }
import ../parts/skill_map { SkillMap, climber_for }
import ../parts/titles { title }
import ../rules/pupils { Pupil }
import ../rules/skills { Skill }
import ../store

table Say                        | text: Literal? {
  summary(age: Int, skill: Text) | `Age {age}. Next slip: {skill}.`
  change                         | `Change or move`
  save                           | `Save`
  cancel                         | `Cancel`
  remove                         | `Remove`
  remove_question(name: Text)    | `Remove {name} from the class?`
  remove_detail                  | `Their slips and marks go too. To skip a day, untick them on the Print screen instead.`
  gone                           | `This pupil isn't in the class.`
  back                           | `See the class`
}

Say is translated

action remove(id: Int, name: Text) {
  skip if running

  if await dialog.confirm(
    say(:remove_question(name)),
    detail: say(:remove_detail),
    accept: say(:remove),
    is_destructive: true,
  ) {
    store.remove(id, name)
    router.replace("#class")
  }
}

pub view PupilPage(id: Int) {
  if store.school.pupil(id) is some(pupil) {
    <Profile key={id} pupil={pupil}/>
  } else {
    <div class="empty"><p>{say(:gone)}</p><a href="#class">{say(:back)}</a></div>
  }
}

view Profile(pupil: Pupil) {
  var is_changing = false
  live standing = pupil.standing()

  <header>
    <hgroup>
      <h1>{pupil.name}</h1>
      <p class="row">
        {say(:summary(store.today.year - pupil.born, title(@standing.next_skill())))}
        " "
        <ReasonLabel reason={@standing.reason()}/>
      </p>
    </hgroup>
    <div class="row">
      <button on.click={@is_changing = true}><Icon name={icons.pencil}/>{say(:change)}</button>
      <button class="ghost" on.click={remove(pupil.id, pupil.name)}>
        <Icon name={icons.trash_2}/>{say(:remove)}
      </button>
    </div>
  </header>
  <SkillMap
    climbers={[climber_for(pupil)]}
    levels={Skill.all.map(skill => @standing.record(skill).level)}
    waiting={@standing.waiting()}
  />
  <div class="card table-card"><HistoryTable pupil={pupil}/></div>
  if @is_changing {
    // It starts over if another tab changes the name or the age, so that Save can't put the old
    // ones back. An `Identity` wouldn't change with them.
    <ChangeDialog key={(pupil.name, pupil.born)} pupil={pupil} on.close={@is_changing = false}/>
  }
}

view ChangeDialog(pupil: Pupil, on.close) {
  var skill_at_first = pupil.standing().next_skill()
  var draft = Draft {
    name: pupil.name,
    age: "{store.today.year - pupil.born}",
    skill: @skill_at_first,
  }

  fn save(details: Details) {
    store.describe(pupil.id, details.name, details.born)
    if details.skill != @skill_at_first { store.move_to(pupil.id, details.skill) }
    on.close()
  }

  <dialog.Dialog class="stack" aria-label={say(:change)} on.close={on.close()}>
    <h2>{say(:change)}</h2>
    <PupilForm draft={edit @draft} pupil_id={pupil.id} on.save={save(value)}>
      <button type="button" on.click={on.close()}>{say(:cancel)}</button>
      <button class="primary">{say(:save)}</button>
    </PupilForm>
  </dialog.Dialog>
}
