// One slip to mark. Each tick is saved as it's made, so there's nothing to submit or to lose.
import icons { Icon }
import messages
import ../rules/drills { questions_for }
import ../rules/school { Handout }
import ../rules/slips { Outcome, Typo }
import ../store
import ./question { in_words }
import ./result { Result }
import ./titles { title }

table Say                                       | text: Literal? {
  check(skill: Text)                            | `Helper check: {skill}`
  tile(number: Int)                             | `Missed question {number}`
  missed                                        | `Missed`
  perfect                                       | `None missed`
  absent                                        | `Absent`
  clear                                         | `Clear the marks`
  unreadable(word: Text)                        | `“{word}” wasn't saved. Type numbers such as 3 7 or 5-8, 0 for none, or a for absent.`
  no_such_question(number: Int, questions: Int) | `That wasn't saved. This slip has questions 1 to {questions}, and no {number}.`
}

Say is translated

// `on.done` is sent when Enter has been pressed in the field, and what was typed is saved.
pub view MarkingRow(handout: Handout, position: Int, on.done) {
  live slip = handout.slip
  live skill = @slip.code.skill
  live move = store.school.pupil(handout.pupil_id)?.move_made_by(@slip) else :stayed

  var typed = handout.slip.outcome.typed()
  var typo: Typo? = none

  task follow_the_ticks {
    restart on @slip.outcome

    (@typed, @typo) = (@slip.outcome.typed(), none)
  }

  fn mark(outcome: Outcome) {
    store.mark(handout, outcome)
    (@typed, @typo) = (outcome.typed(), none)
  }

  fn save_typing() {
    mark(Outcome.parse(@typed, @skill.questions)) catch typo { @typo = typo }
  }

  fn save_if_edited() {
    if @typed != @slip.outcome.typed() { save_typing() }
  }

  // A field that goes away while it has the focus sends no change.
  task save_on_leaving {
    on_exit(() => save_if_edited())
    loop {
      await Window.wait_for(["pagehide"])
      save_if_edited()
    }
  }

  <li
    class="card marking"
    class.is-absent={@slip.outcome == :absent}
    class.is-done={@slip.outcome != :unmarked}
  >
    <div class="who">
      <h2>{handout.name}</h2>
      <span class="muted">
        if @slip.is_check { {say(:check(title(@skill)))} } else { {title(@skill)} }
      </span>
      <a class="code" href="#code/{@slip.code.printed()}">{@slip.code.printed()}</a>
      <span class="end" role="status"><Result slip={@slip} move={@move}/></span>
    </div>
    <Tiles handout={handout}/>
    <form
      on.submit={
        save_typing()
        if @typo is none { on.done() }
      }
    >
      <input
        id="missed-{position}"
        aria-label={say(:missed)}
        aria-invalid={@typo is not none}
        placeholder={say(:missed)}
        autocomplete="off"
        value={edit @typed}
        on.change={save_typing()}
      />
      <button
        type="button"
        aria-pressed={@slip.outcome == :marked([])}
        on.click={mark(:marked([]))}
      >
        {say(:perfect)}
      </button>
      <button type="button" aria-pressed={@slip.outcome == :absent} on.click={mark(:absent)}>
        {say(:absent)}
      </button>
      <button
        type="button"
        class="icon ghost"
        aria-label={say(:clear)}
        title={say(:clear)}
        disabled={@slip.outcome == :unmarked}
        on.click={mark(:unmarked)}
      >
        <Icon name={icons.eraser}/>
      </button>
    </form>
    if @typo is some(typo) {
      <p class="danger" role="alert">{explain(typo, @skill.questions)}</p>
    }
  </li>
}

fn explain(typo: Typo, questions: Int) -> Text {
  match typo {
    :unreadable(word) => say(:unreadable(word))
    :no_such_question(number) => say(:no_such_question(number, questions))
  }
}

// The tiles show the answers, so they serve as the key.
view Tiles(handout: Handout) {
  <div class="tiles">
    for i, question in questions_for(handout.slip.code) key i {
      number = i + 1
      <button
        class="plain tile"
        aria-label={say(:tile(number))}
        aria-pressed={handout.slip.outcome.misses(number)}
        on.click={store.toggle_miss(handout, number)}
      >
        <span class="ordinal">"{number}"</span>
        <small>{in_words(question)}</small>
        <b>{question.answer().written()}</b>
      </button>
    }
  </div>
}
