// The skills that wait for a lesson, with who needs each and what they got wrong.
import icons { Icon }
import messages
import ../rules/drills { questions_for }
import ../rules/school { Handout }
import ../rules/skills { Skill }
import ../store
import ./question { with_answer }
import ./titles { title }

table Say | text: Literal? {
  heading | `Lessons to give`
  taught  | `Taught`
}

Say is translated

pub view LessonList() {
  live lessons = store.school.lessons_to_give()

  if @lessons.is_empty() { return }
  <section class="card lessons" aria-label={say(:heading)} tabindex="-1">
    <h2><Icon name={icons.hourglass}/>{say(:heading)}</h2>
    for skill in Skill.all {
      pupils = @lessons.filter(handout => handout.slip.code.skill == skill)
      if pupils.is_empty() { continue }
      <h3>{title(skill)}</h3>
      <ul>
        for handout in pupils key handout.pupil_id { <LessonToGive handout={handout}/> }
      </ul>
    }
  </section>
}

view LessonToGive(handout: Handout) {
  code = handout.slip.code

  <li class="to-give">
    <div class="who">
      <a class="name" href="#pupil/{handout.pupil_id}">{handout.name}</a>
      " "
      <a class="code" href="#code/{code.printed()}">{code.printed()}</a>
      <button
        class="small"
        aria-description="{handout.name}, {title(code.skill)}"
        on.click={store.teach(handout.pupil_id, code.skill)}
      >
        <Icon name={icons.check}/>{say(:taught)}
      </button>
    </div>
    <ul class="missed">
      for i, question in questions_for(code) key i {
        if handout.slip.outcome.misses(i + 1) { <li>{with_answer(question)}</li> }
      }
    </ul>
  </li>
}
