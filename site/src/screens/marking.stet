// One day's slips, to enter the misses on.
import icons { Icon }
import locale
import messages
import router
import time
import ../parts/marking_row { MarkingRow }
import ../rules/school { Pile, day_to_mark }
import ../store

table Say                         | text: Literal? {
  heading                         | `Tick the misses`
  progress(done: Int, slips: Int) | `{done} of {slips, plural, one {# slip} other {# slips}} entered`
  day                             | `Day`
  pile(day: Text, unmarked: Int)  | `{day}{unmarked, plural, =0 {} other { (# to mark)}}`
  hint                            | `Click each question that was wrong. Or type the numbers, such as 3 7, and press Enter for the next child. 0 is none missed, and a is absent. A slip that you skip doesn't count.`
  nothing                         | `There are no slips to mark yet. They appear here once they've been printed.`
  next                            | `Go to the next slips`
}

Say is translated

fn show(day: time.Date) { router.replace("#mark/{day}") }

pub view Marking(day: time.Date?) {
  live chosen = day else day_to_mark(store.piles, store.today)
  live pile = store.piles.first_where(pile => pile.day == @chosen) else store.piles.first()

  // So neither entering the day's last slip nor coming back to the screen swaps it for another.
  task keep_the_day_in_the_address {
    run while day is none
    restart on @chosen

    if @chosen is some(chosen) { show(chosen) }
  }

  if @pile is some(pile) {
    <header>
      <hgroup>
        <h1>{say(:heading)}</h1>
        <p>{say(:progress(pile.slips - pile.unmarked, pile.slips))}</p>
      </hgroup>
      <select class="snug" aria-label={say(:day)} value={pile.day} on.change={show(value)}>
        for other in store.piles { <option value="{other.day}">{describe(other)}</option> }
      </select>
    </header>
    <p class="muted hint">{say(:hint)}</p>
    <Slips key={pile.day} day={pile.day}/>
  } else {
    <header><h1>{say(:heading)}</h1></header>
    <p class="empty">{say(:nothing)}</p>
  }
  <p>
    <a id="next-slips" class="button primary" href="#print">
      {say(:next)}<Icon name={icons.arrow_right}/>
    </a>
  </p>
}

fn describe(pile: Pile) -> Text { say(:pile(locale.date(pile.day, :full), pile.unmarked)) }

view Slips(day: time.Date) {
  live handouts = store.school.handouts_on(day)

  fn focus_on(position: Int) {
    Window.focus(if position < @handouts.size { "missed-{position}" } else { "next-slips" })
  }

  <ul class="rows">
    for i, handout in @handouts key (handout.pupil_id, handout.slip.code.printed()) {
      <MarkingRow handout={handout} position={i} on.done={focus_on(i + 1)}/>
    }
  </ul>
}
