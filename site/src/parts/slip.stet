// A slip and its key, as they're printed. Every length is a multiple of `--mm`, which is a real
// millimetre on paper, and shrinks or grows to fit on a screen.
import icons { Icon }
import locale
import messages
import ../rules/cards { Card, answers_across, layout_of }
import ../rules/codes { Code }
import ../rules/drills { questions_for }
import ./question { Problem }
import ./titles { title }

table Say                          | text: Literal? {
  check(skill: Text)               | `Helper check: {skill}`
  ask(helper: Text)                | `Stuck? Ask {helper}.`
  helps(names: Text)               | `You can help {names}.`
  helped(name: Text, helper: Text) | `{name} (helper: {helper})`
  key                              | `Answer key`
}

Say is translated

pub view PaperSlip(card: Card) {
  code = card.slip.code

  <article class="slip" style.--height="{card.height()}">
    <header>
      <strong>{card.name}</strong>
      <code>{code.printed()}</code>
      <span>
        if card.slip.is_check { {say(:check(title(code.skill)))} } else { {title(code.skill)} }
      </span>
      <time>{locale.date(card.slip.day, :month_and_day)}</time>
    </header>
    <Questions code={code}/>
    if card.helper is some(helper) {
      <p class="note">
        <Icon name={icons.message_circle_question_mark}/><span>{say(:ask(helper))}</span>
      </p>
    }
    if not card.helps.is_empty() {
      <p class="note"><Icon name={icons.star}/><span>{say(:helps(card.helps.join(", ")))}</span></p>
    }
  </article>
}

view Questions(code: Code) {
  layout = layout_of(code.skill)

  <ol class="questions" style.--across="{layout.across}" style.--row="{layout.row_height}">
    for i, question in questions_for(code) key i {
      <li><span class="ordinal">"{i + 1}"</span><Problem question={question} layout={layout}/></li>
    }
  </ol>
}

pub view PaperKey(card: Card) {
  <article class="key" style.--height="{card.key_height()}">
    <header>
      <span role="img" aria-label={say(:key)}><Icon name={icons.key_round}/></span>
      <strong>
        if card.helper is some(helper) { {say(:helped(card.name, helper))} } else { {card.name} }
      </strong>
      <code>{card.slip.code.printed()}</code>
    </header>
    <ol style.--across="{answers_across}">
      for i, question in questions_for(card.slip.code) key i {
        <li><span class="ordinal">"{i + 1}"</span>" "<b>{question.answer().written()}</b></li>
      }
    </ol>
  </article>
}
