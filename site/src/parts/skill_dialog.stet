// One skill: a sample of its slips, and where the class stands with it.
import locale
import messages
import widgets/dialog
import ../rules/progress { Standing }
import ../rules/skills { Skill }
import ../store
import ./slip_preview { SampleSlip }
import ./titles { title }

table Say   | text: Literal? {
  sample    | `A sample slip`
  builds_on | `Builds on`
  working   | `Working on it`
  mastered  | `Mastered on paper`
  nobody    | `Nobody`
  close     | `Close`
}

Say is translated

pub view SkillDialog(skill: Skill, on.close) {
  <dialog.Dialog class="stack" aria-label={title(skill)} on.close={on.close()}>
    <h2>{title(skill)}</h2>
    <SampleSlip name={say(:sample)} skill={skill}/>
    <dl class="facts">
      if not skill.prerequisites().is_empty() {
        <dt>{say(:builds_on)}</dt>
        <dd>{locale.list(skill.prerequisites().map(title))}</dd>
      }
      <dt>{say(:working)}</dt>
      <dd>{names_where(standing => standing.next_skill() == skill)}</dd>
      <dt>{say(:mastered)}</dt>
      <dd>{names_where(standing => standing.has_mastered(skill))}</dd>
    </dl>
    <footer><button on.click={on.close()}>{say(:close)}</button></footer>
  </dialog.Dialog>
}

fn names_where(is_wanted: fn(Standing) -> Bool) -> Text {
  names =
    store.school.by_age().filter(pupil => is_wanted(pupil.standing())).map(pupil => pupil.name)
  if names.is_empty() { say(:nobody) } else { locale.list(names) }
}
