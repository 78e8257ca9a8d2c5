// One slip to mark, by clicking or by typing. rules/typing.stet says when typing is saved.
import icons { Icon }
import messages
import ../rules/drills { questions_for }
import ../rules/school { Handout }
import ../rules/slips { Slip, Typo }
import ../rules/typing { Event, Field, Step }
import ../store
import ./mouse
import ./question { in_words }
import ./result { Result }
import ./slip_title { slip_title }
import ./unsaved_typing

table Say                                       | text: Literal? {
  tile(number: Int)                             | `Missed question {number}`
  missed                                        | `Missed`
  perfect                                       | `None missed`
  absent                                        | `Absent`
  clear                                         | `Clear the marks`
  unreadable(word: Text)                        | `“{word}” wasn't saved. Type numbers such as 3 7 or 5-8, 0 for none, or a for absent.`
  no_such_question(number: Int, questions: Int) | `That wasn't saved. This slip has questions 1 to {questions}, and no {number}.`
}

Say is translated

// `on.done` is sent when Enter has been pressed in the field, and what was typed is saved.
pub view MarkingRow(handout: Handout, position: Int, on.done) {
  live slip = handout.slip
  live skill = @slip.code.skill
  live effect = store.school.pupil(handout.pupil_id)?.effect_of(@slip) else :stayed

  var field = Field { text: handout.slip.outcome.typed() }

  fn handle(event: Event) {
    for step in @field.handle(event, @slip) { take_step(step, handout) }
  }

  task follow_the_marks {
    restart on @slip.outcome

    handle(:marks_changed)
  }

  task wait_for_the_click {
    run while @field.is_save_due and not mouse.is_clicking

    handle(:click_landed)
  }

  task notice_leaving {
    on_exit(() => handle(:row_gone))
    loop {
      await Window.wait_for(["pagehide"])
      handle(:page_hidden)
    }
  }

  <li
    class="card marking"
    class.is-absent={@slip.outcome == :absent}
    class.is-done={@slip.outcome != :unmarked}
  >
    <div class="who">
      <h2>{handout.name}</h2>
      <span class="muted">{slip_title(@slip)}</span>
      <a class="code" href="#code/{@slip.code.printed()}">{@slip.code.printed()}</a>
      <span class="end" role="status"><Result slip={@slip} effect={@effect}/></span>
    </div>
    <Tiles slip={@slip} on.toggle={handle(:tile(value))}/>
    <form
      on.submit={
        handle(:enter)
        if @field.refusal is none { on.done() }
      }
    >
      <input
        id="missed-{position}"
        aria-label={say(:missed)}
        aria-invalid={@field.refusal is not none}
        placeholder={say(:missed)}
        autocomplete="off"
        value={edit @field.text}
        on.change={handle(:focus_left)}
      />
      <button
        type="button"
        aria-pressed={@slip.outcome == :marked([])}
        on.click={handle(:button(:marked([])))}
      >
        {say(:perfect)}
      </button>
      <button
        type="button"
        aria-pressed={@slip.outcome == :absent}
        on.click={handle(:button(:absent))}
      >
        {say(:absent)}
      </button>
      <button
        type="button"
        class="icon ghost"
        aria-label={say(:clear)}
        title={say(:clear)}
        disabled={@slip.outcome == :unmarked}
        on.click={handle(:button(:unmarked))}
      >
        <Icon name={icons.eraser}/>
      </button>
    </form>
    <div class="refusal">
      if @field.refusal is some(typo) {
        <p class="danger" role="alert">{explain(typo, @skill.questions)}</p>
      }
    </div>
  </li>
}

fn take_step(step: Step, handout: Handout) {
  match step {
    :mark(outcome) => store.mark(handout, outcome)
    :toggle(number) => store.toggle_miss(handout, number)
    :warn(typed) => unsaved_typing.warn(handout, typed)
    :end_warning => unsaved_typing.forget(handout)
  }
}

fn explain(typo: Typo, questions: Int) -> Text {
  match typo {
    :unreadable(word) => say(:unreadable(word))
    :no_such_question(number) => say(:no_such_question(number, questions))
  }
}

// The tiles show the answers, so they serve as the key.
view Tiles(slip: Slip, on.toggle: Int) {
  <div class="tiles">
    for i, question in questions_for(slip.code) key i {
      number = i + 1
      <button
        class="plain tile"
        aria-label={say(:tile(number))}
        aria-pressed={slip.outcome.misses(number)}
        on.click={on.toggle(number)}
      >
        <span class="ordinal">"{number}"</span>
        <small>{in_words(question)}</small>
        <b>{question.answer().written()}</b>
      </button>
    }
  </div>
}
