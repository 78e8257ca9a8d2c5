// One slip to mark. Each click is saved as it's made, so there's nothing to submit or to lose.
import icons { Icon }
import messages
import ../rules/drills { questions_for }
import ../rules/school { Handout }
import ../rules/slips { Outcome, Slip, Typo }
import ../store
import ./mouse
import ./question { in_words }
import ./result { Result }
import ./slip_title { slip_title }
import ./unsaved_typing

table Say                                       | text: Literal? {
  tile(number: Int)                             | `Missed question {number}`
  missed                                        | `Missed`
  perfect                                       | `None missed`
  absent                                        | `Absent`
  clear                                         | `Clear the marks`
  unreadable(word: Text)                        | `“{word}” wasn't saved. Type numbers such as 3 7 or 5-8, 0 for none, or a for absent.`
  no_such_question(number: Int, questions: Int) | `That wasn't saved. This slip has questions 1 to {questions}, and no {number}.`
}

Say is translated

// `on.done` is sent when Enter has been pressed in the field, and what was typed is saved.
pub view MarkingRow(handout: Handout, position: Int, on.done) {
  live slip = handout.slip
  live skill = @slip.code.skill
  live effect = store.school.pupil(handout.pupil_id)?.effect_of(@slip) else :stayed

  var typed = handout.slip.outcome.typed()
  var typo: Typo? = none
  var is_save_due = false

  task follow_the_marks {
    restart on @slip.outcome

    (@typed, @typo) = (@slip.outcome.typed(), none)
  }

  fn mark(outcome: Outcome) {
    store.mark(handout, outcome)

    // Passing an unmarked slip by doesn't mark it again.
    if outcome != :unmarked { unsaved_typing.forget(handout) }
    (@typed, @typo, @is_save_due) = (outcome.typed(), none, false)
  }

  fn save_typing() {
    @is_save_due = false
    mark(Outcome.parse(@typed, @skill.questions)) catch typo { @typo = typo }
  }

  // Saving can move the rows, so it waits for the end of a click that has taken the focus away.
  task save_when_due {
    run while @is_save_due and not mouse.is_clicking

    save_typing()
  }

  fn toggle_miss(number: Int) {
    is_just_typed = copy @is_save_due
    if is_just_typed { save_typing() }
    store.toggle_miss(handout, number)

    // The click takes the refusal away before it can be seen.
    if is_just_typed { warn_if_refused() }
  }

  fn save_if_edited() {
    if @typed != @slip.outcome.typed() { save_typing() } else { @typo = none }
  }

  fn warn_if_refused() {
    if @typo is not none { unsaved_typing.warn(handout, @typed) }
  }

  // A field that goes away while it has the focus sends no change.
  task save_on_leaving {
    on_exit(() => {
      save_if_edited()
      warn_if_refused()
    })

    loop {
      await Window.wait_for(["pagehide"])
      save_if_edited()
    }
  }

  <li
    class="card marking"
    class.is-absent={@slip.outcome == :absent}
    class.is-done={@slip.outcome != :unmarked}
  >
    <div class="who">
      <h2>{handout.name}</h2>
      <span class="muted">{slip_title(@slip)}</span>
      <a class="code" href="#code/{@slip.code.printed()}">{@slip.code.printed()}</a>
      <span class="end" role="status"><Result slip={@slip} effect={@effect}/></span>
    </div>
    <Tiles slip={@slip} on.toggle={toggle_miss(value)}/>
    <form
      on.submit={
        save_typing()
        if @typo is none { on.done() }
      }
    >
      <input
        id="missed-{position}"
        aria-label={say(:missed)}
        aria-invalid={@typo is not none}
        placeholder={say(:missed)}
        autocomplete="off"
        value={edit @typed}
        on.change={@is_save_due = true}
      />
      <button
        type="button"
        aria-pressed={@slip.outcome == :marked([])}
        on.click={mark(:marked([]))}
      >
        {say(:perfect)}
      </button>
      <button type="button" aria-pressed={@slip.outcome == :absent} on.click={mark(:absent)}>
        {say(:absent)}
      </button>
      <button
        type="button"
        class="icon ghost"
        aria-label={say(:clear)}
        title={say(:clear)}
        disabled={@slip.outcome == :unmarked}
        on.click={mark(:unmarked)}
      >
        <Icon name={icons.eraser}/>
      </button>
    </form>
    <div class="refusal">
      if @typo is some(typo) {
        <p class="danger" role="alert">{explain(typo, @skill.questions)}</p>
      }
    </div>
  </li>
}

fn explain(typo: Typo, questions: Int) -> Text {
  match typo {
    :unreadable(word) => say(:unreadable(word))
    :no_such_question(number) => say(:no_such_question(number, questions))
  }
}

// The tiles show the answers, so they serve as the key.
view Tiles(slip: Slip, on.toggle: Int) {
  <div class="tiles">
    for i, question in questions_for(slip.code) key i {
      number = i + 1
      <button
        class="plain tile"
        aria-label={say(:tile(number))}
        aria-pressed={slip.outcome.misses(number)}
        on.click={on.toggle(number)}
      >
        <span class="ordinal">"{number}"</span>
        <small>{in_words(question)}</small>
        <b>{question.answer().written()}</b>
      </button>
    }
  </div>
}
