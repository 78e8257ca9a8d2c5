// Brings back a slip and its key from the code alone.
import icons { Icon }
import locale
import messages
import ../parts/slip_preview { SlipPreview }
import ../rules/cards { Card }
import ../rules/codes { Code }
import ../rules/slips { Slip }
import ../store

table Say                      | text: Literal? {
  heading                      | `Find a slip by its code`
  intro                        | `A code always gives the same questions and key, on any laptop.`
  code                         | `Code`
  hint                         | `It's in the slip's top right corner, and looks like M66-GG3.`
  not_a_code                   | `That isn't a slip's code. Check each of its six symbols. A code never has 0, O, 1, I or L.`
  owner(name: Text, day: Text) | `This was printed for {name}, for {day}.`
  no_owner                     | `This slip isn't in this class's records.`
  print                        | `Print this slip`
}

Say is translated

pub view Lookup(start: Str) {
  var typed: Text = start
  live is_complete = @typed.bytes.count(symbol => symbol != '-' and not symbol.is_space()) >= 6

  <header class="screen-only">
    <hgroup><h1>{say(:heading)}</h1><p>{say(:intro)}</p></hgroup>
  </header>
  <div class="with-side">
    <section class="card stack screen-only">
      <label>
        {say(:code)}
        <input
          class="code-field"
          autofocus
          autocomplete="off"
          spellcheck="false"
          value={edit @typed}
        />
      </label>
      if Code.parse(@typed) is some(code) {
        <Owner code={code}/>
        <button on.click={Window.print()}><Icon name={icons.printer}/>{say(:print)}</button>
      } else if @is_complete {
        <p class="alert danger" role="alert">{say(:not_a_code)}</p>
      } else {
        <p class="muted">{say(:hint)}</p>
      }
    </section>
    if Code.parse(@typed) is some(code) { <SlipPreview card={card_for(code)}/> }
  </div>
}

view Owner(code: Code) {
  <p role="status">
    if store.school.handout_with(code) is some(handout) {
      {say(:owner(handout.name, locale.date(handout.slip.day, :long)))}
    } else {
      {say(:no_owner)}
    }
  </p>
}

// A slip that isn't in the records has a line to write a name on.
fn card_for(code: Code) -> Card {
  handout = store.school.handout_with(code)
    else return Card { name: "_".repeat(18), slip: Slip { day: store.today, code } }
  Card { name: handout.name, slip: handout.slip }
}
