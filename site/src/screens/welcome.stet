// What's shown until there's a class.
import icons { Icon }
import messages
import ../parts/slip_preview { SampleSlip }
import ../store

table Say      | text: Literal? {
  heading      | `One laptop. A different slip for every child.`
  intro        | `Arithmetic practice for a school where all ages share one room. The children only ever need a pencil.`
  start        | `Add my pupils`
  example      | `Try an example class`
  print        | `Print and cut`
  print_detail | `Each child gets a slip at their own level. The slips and their keys are packed onto a few sheets.`
  mark         | `Tick the misses`
  mark_detail  | `Enter only the numbers that were wrong. An absence or an unmarked slip never counts against anyone.`
  move         | `Tomorrow adapts`
  move_detail  | `Children move on, or step back to what they need. An older pupil who has mastered the skill is named to help.`
  private      | `Your class stays in this browser. There's no account, and nothing is sent anywhere.`
}

Say is translated

pub view Welcome() {
  <div class="hero">
    <div class="stack">
      <h1>{say(:heading)}</h1>
      <p class="intro">{say(:intro)}</p>
      <div class="row">
        <a class="button primary" href="#class">{say(:start)}</a>
        <button on.click={store.start_example()}>{say(:example)}</button>
      </div>
      <p class="muted hint">{say(:private)}</p>
    </div>
    <div class="fan" aria-hidden="true">
      <div><SampleSlip name="Rosa" skill={:add_fractions}/></div>
      <div><SampleSlip name="Wayra" skill={:borrowing} helper="Rosa"/></div>
      <div><SampleSlip name="Inti" skill={:counting}/></div>
    </div>
  </div>
  <ol class="steps">
    <li><Icon name={icons.scissors}/><h2>{say(:print)}</h2><p>{say(:print_detail)}</p></li>
    <li><Icon name={icons.list_checks}/><h2>{say(:mark)}</h2><p>{say(:mark_detail)}</p></li>
    <li><Icon name={icons.footprints}/><h2>{say(:move)}</h2><p>{say(:move_detail)}</p></li>
  </ol>
}
