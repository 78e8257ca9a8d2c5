// How a slip went, and what that did to its pupil's place on the map.
import icons { Icon }
import messages
import ../rules/progress { Effect, verdict }
import ../rules/slips { Slip }
import ./titles { title }

table Say                           | text: Literal? {
  unmarked                          | `Not marked`
  absent                            | `Absent`
  score(right: Int, questions: Int) | `{right} of {questions} right`
  mastered                          | `Mastered`
  steps_back(to: Text)              | `Steps back to {to}`
  waits                             | `Waits for a lesson`
}

Say is translated

pub view Result(slip: Slip, effect: Effect) {
  questions = slip.code.skill.questions

  <span class="result">
    match slip.outcome {
      :unmarked => <span class="status muted">{say(:unmarked)}</span>
      :absent => <span class="status muted">{say(:absent)}</span>
      :marked(missed) => {
        how = verdict(missed.size, questions)
        <span
          class="status"
          class.success={how == :good}
          class.warning={how == :shaky}
          class.danger={how == :hard}
        >
          {say(:score(questions - missed.size, questions))}
        </span>
      }
    }
    " "
    match effect {
      :stayed => {}
      :mastered => <span class="badge success"><Icon name={icons.flag}/>{say(:mastered)}</span>
      :stepped_back(to) => <span class="badge danger">
        <Icon name={icons.undo_2}/>{say(:steps_back(title(to)))}
      </span>
      :began_waiting => <span class="badge danger">
        <Icon name={icons.hourglass}/>{say(:waits)}
      </span>
    }
  </span>
}
