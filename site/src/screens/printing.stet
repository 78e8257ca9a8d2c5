// The next day's slips: who gets what, and the sheets to print.
import icons { Icon }
import locale
import messages
import time
import widgets/dialog
import ../parts/lesson_list { LessonList }
import ../parts/plan_table { PlanTable }
import ../parts/sheet { PaperSheet }
import ../parts/slip { typeset }
import ../rules/cards { cards_for }
import ../rules/plan { Choices, plan_day }
import ../rules/pupils { Identity }
import ../rules/school { next_school_day }
import ../rules/sheets { Paper, lay_out }
import ../store

table Say                          | text: Literal? {
  heading(day: Text)               | `Slips for {day}`
  summary(slips: Int, sheets: Int) | `{slips, plural, one {# slip} other {# slips}} on {sheets, plural, one {# sheet} other {# sheets}} of paper`
  nobody                           | `Tick the pupils to print slips for.`
  day                              | `Day`
  print(sheets: Int)               | `{sheets, plural, =0 {Print} one {Print # sheet} other {Print # sheets}}`
  printed(slips: Int)              | `{slips, plural, one {# slip has} other {# slips have}} been printed for this day. Printing again gives the same questions.`
  unmarked(slips: Int, day: Text)  | `{slips, plural, one {# slip from {day} isn't} other {# slips from {day} aren't}} marked yet. That counts against nobody.`
  mark                             | `Mark now`
  plan_again                       | `Plan this day again`
  plan_again_hint                  | `If the paper didn't come out, or a helper will be away, plan this day again.`
  plan_again_question              | `Forget this day's unmarked slips?`
  plan_again_detail                | `Do this only if they haven't been handed out. You can then print slips for where each pupil stands now. Marks that you've entered are kept.`
  plan_again_yes                   | `Forget them`
  paper                            | `Paper`
  letter                           | `Letter`
  keys                             | `Answer keys`
  checks                           | `Helper checks`
  checks_hint                      | `When a child is in difficulty and nobody older has mastered their skill, a helper check gives one older pupil a second slip on it. If that goes well, they can help next time. After a bad check, it takes two good ones in a row.`
  sheets                           | `Sheets`
  scale                            | `Print at 100% scale. Cut along the dashes, and keep the keys, which have a solid edge.`
}

Say is translated

// A day that's being planned outlasts a visit to another screen, where the class can be changed.
var chosen_day: time.Date? = none
var ticks = Map<Identity, Bool>()
live day = @chosen_day else next_school_day(store.today)

task start_each_day_afresh {
  restart on @day

  @ticks = Map()
}

fn ticks_by_id() -> Map<Int, Bool> {
  Map.of(
    store.school.pupils.filter_map(pupil => (pupil.id, try @ticks.get(pupil.identity()))),
    it => it,
  )
}

fn tick(pupil_id: Int, is_ticked: Bool) {
  if store.school.pupil(pupil_id) is some(pupil) { @ticks[pupil.identity()] = is_ticked }
}

pub view Printing() {
  live choices = Choices { day: @day, ticks: ticks_by_id(), has_checks: store.settings.has_checks }
  live plan = plan_day(store.school.by_age(), @choices)
  live cards = cards_for(@plan)
  live sheets = lay_out(@cards.map(typeset), store.settings.paper, store.settings.has_keys)

  action print() {
    skip if running

    store.hand_out(@plan)
    await next_draw()
    Window.print()
  }

  // This runs just before the slips are forgotten, so that the same pupils get the new ones.
  fn tick_the_unmarked() {
    for own in copy @plan {
      tick(own.pupil_id, own.is_printed and own.slip.outcome == :unmarked)
    }
  }

  // Slips that are printed from the browser's own menu have to be recorded too.
  task notice_printing {
    loop {
      await Window.wait_for(["beforeprint"])
      store.hand_out(@plan)
    }
  }

  task move_on_from_a_finished_day {
    if @day < store.today or store.piles.any(pile => pile.day == @day) {
      (@chosen_day, @ticks) = (none, Map())
    }
  }

  <header class="screen-only">
    <hgroup>
      <h1>{say(:heading(locale.date(@day, :full)))}</h1>
      <p>
        if @cards.is_empty() { {say(:nobody)} } else { {say(:summary(@cards.size, @sheets.size))} }
      </p>
    </hgroup>
    <div class="row">
      <input
        type="date"
        class="snug"
        aria-label={say(:day)}
        value={@day}
        on.change={@chosen_day = value}
      />
      <button class="primary" disabled={@cards.is_empty()} on.click={print()}>
        <Icon name={icons.printer}/>
        {say(:print(@sheets.size))}
      </button>
    </div>
  </header>
  <div class="desk">
    <div class="stack screen-only">
      <UnmarkedNotice day={@day}/>
      <PrintedNotice day={@day} on.plan_again={tick_the_unmarked()}/>
      <LessonList/>
      <PlanTable plan={@plan} on.tick={tick(value.0, value.1)}/>
      <p class="muted hint">{say(:checks_hint)}</p>
    </div>
    <section class="stack" aria-label={say(:sheets)}>
      <Settings/>
      <div class="sheets">
        for i, sheet in @sheets key i { <PaperSheet sheet={sheet} paper={store.settings.paper}/> }
      </div>
      <p class="muted hint screen-only">{say(:scale)}</p>
    </section>
  </div>
}

// Only the last day before this one is mentioned, so that a lost slip doesn't nag for ever.
view UnmarkedNotice(day: time.Date) {
  pile = store.piles.first_where(pile => pile.day < day) else return

  if pile.unmarked == 0 { return }
  <div class="notice">
    <Icon name={icons.list_checks}/>
    <p>{say(:unmarked(pile.unmarked, locale.date(pile.day, :month_and_day)))}</p>
    <a class="button small" href="#mark/{pile.day}">{say(:mark)}</a>
  </div>
}

view PrintedNotice(day: time.Date, on.plan_again) {
  action plan_again() {
    skip if running

    asked_about = day
    if await dialog.confirm(
      say(:plan_again_question),
      detail: say(:plan_again_detail),
      accept: say(:plan_again_yes),
    ) {
      await on.plan_again()
      store.forget_unmarked(asked_about)
    }
  }

  pile = store.piles.first_where(pile => pile.day == day) else return

  <div class="notice" role="status">
    <Icon name={icons.printer_check}/>
    <p>
      <span>{say(:printed(pile.slips))}</span>
      if pile.unmarked > 0 { " " <span>{say(:plan_again_hint)}</span> }
    </p>
    if pile.unmarked > 0 {
      <button class="small" on.click={plan_again()}>{say(:plan_again)}</button>
    }
  </div>
}

view Settings() {
  <div class="row settings screen-only">
    <select
      class="snug"
      aria-label={say(:paper)}
      value={store.settings.paper}
      on.change={store.choose_paper(value)}
    >
      <option value={Paper.a4.name}>"A4"</option>
      <option value={Paper.letter.name}>{say(:letter)}</option>
    </select>
    <label>
      <input
        type="checkbox"
        role="switch"
        checked={store.settings.has_keys}
        on.change={store.print_keys(checked)}
      />
      {say(:keys)}
    </label>
    <label>
      <input
        type="checkbox"
        role="switch"
        checked={store.settings.has_checks}
        on.change={store.offer_checks(checked)}
      />
      {say(:checks)}
    </label>
  </div>
}
