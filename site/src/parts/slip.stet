// A slip and its key, as they're printed. Every length is a multiple of `--mm`, which is a real
// millimetre on paper, and shrinks or grows to fit on a screen.
import icons { Icon }
import locale
import messages
import ../rules/cards { Card, TypesetCard, Wording, answers_across, grid_of }
import ../rules/codes { Code }
import ../rules/drills { questions_for }
import ../rules/lettering { Lettering, runs_of }
import ./question { Problem }
import ./slip_title { slip_title }
import ./titles { title }

table Say                          | text: Literal? {
  ask(helper: Text)                | `Stuck? Ask {helper}.`
  helps(names: Text)               | `You can help {names}.`
  helped(name: Text, helper: Text) | `{name} (helper: {helper})`
  key                              | `Answer key`
  lesson(skill: Text)              | `Needs a lesson: {skill}`
}

Say is translated

// Puts a card into the page's language, which decides how many lines it needs.
pub fn typeset(card: Card) -> TypesetCard {
  claim result.slip == card.slip

  card.typeset_with(Wording {
    ask: card.helper.map(helper => say(:ask(helper))),
    helps: if card.helps.is_empty() { none } else { say(:helps(card.helps.join(", "))) },
    key_heading: card.helper.map(helper => say(:helped(card.name, helper))) else card.name,
    lesson: card.needs_lesson.map(skill => say(:lesson(title(skill)))),
  })
}

pub view PaperSlip(card: TypesetCard) {
  code = card.slip.code

  <article class="slip" style.--height="{card.height()}">
    <header>
      <strong><Lines lettering={card.name}/></strong>
      <code>{code.printed()}</code>
      <span>{slip_title(card.slip)}</span>
      <time>{locale.date(card.slip.day, :month_and_day)}</time>
    </header>
    <Questions code={code}/>
    if card.ask_note is some(note) {
      <p class="note">
        <Icon name={icons.message_circle_question_mark}/><Lines lettering={note}/>
      </p>
    }
    if card.helps_note is some(note) {
      <p class="note"><Icon name={icons.star}/><Lines lettering={note}/></p>
    }
  </article>
}

view Lines(lettering: Lettering) {
  style = lettering.style

  <span class="lines" style.--size="{style.size}" style.--line-height="{style.line_height}">
    for i, line in lettering.lines key i {
      <span class="line">
        for j, run in runs_of(line) key j {
          <span class.loose={run.is_loose}>{Text.from_chars(run.letters)}</span>
        }
      </span>
      <wbr/>
    }
  </span>
}

view Questions(code: Code) {
  grid = grid_of(code.skill)

  <ol class="questions" style.--across="{grid.across}" style.--row="{grid.row_height}">
    for i, question in questions_for(code) key i {
      <li><span class="ordinal">"{i + 1}"</span><Problem question={question} grid={grid}/></li>
    }
  </ol>
}

pub view PaperKey(card: TypesetCard) {
  <article class="key" style.--height="{card.key_height()}">
    <header>
      <span role="img" aria-label={say(:key)}><Icon name={icons.key_round}/></span>
      <strong><Lines lettering={card.key_heading}/></strong>
      <code>{card.slip.code.printed()}</code>
    </header>
    <ol style.--across="{answers_across}">
      for i, question in questions_for(card.slip.code) key i {
        <li><span class="ordinal">"{i + 1}"</span>" "<b>{question.answer().written()}</b></li>
      }
    </ol>
    if card.lesson_note is some(note) {
      <p class="lesson"><Icon name={icons.hourglass}/><Lines lettering={note}/></p>
    }
  </article>
}
