// A pupil, and the changes that can be made to their history.
import time
import ./codes { Code, seed_count }
import ./drills { asks_evenly }
import ./entries { Entry, Lesson, is_dated, is_evidence, is_marked }
import ./names { Name }
import ./order { add_by_day, in_order, is_added, is_in_order, only_adds }
import ./placements { as_counted, is_at, move_for }
import ./progress { Effect, Standing, effects_of, falls_short, standing_of, verdict }
import ./skills { Skill }
import ./slips { Outcome, Slip, is_toggle }

pub type Year = Int where 1900 <= it <= 9999

// Keeping the year of birth lets the whole class grow older without anyone being edited.
pub data Pupil {
  key id: Int,
  name: Name,
  born: Year,
  history: List<Entry>,
  // A random number, since every class uses the same ids. Earlier versions saved none.
  tag: Int? = none,
}

// Tells a pupil from every other, in this class or any that replaces it, whatever they're called.
pub data Identity { id: Int, tag: Int? }

pub fn Pupil.identity(self) -> Identity { Identity { id: @id, tag: @tag } }

pub fn Pupil.standing(self) -> Standing { standing_of(@counted()) }

// The marked slips, the lessons and the moves that count, in the order that they do.
pub fn Pupil.counted(self) -> List<Entry> {
  claim is_permutation(result.filter(is_dated), @history.filter(is_evidence).filter(is_dated))
  claim if is_in_order(@history) { is_in_order(result) }

  as_counted(without_blanks(@history))
}

pub proof fn blanks_never_bear_on_what_counts(a: Pupil, b: Pupil) {
  require a.history.filter(is_evidence) == b.history.filter(is_evidence)
  claim a.counted() == b.counted()
}

// Absent and unmarked slips are struck out first, so that they can't bear on which moves count.
fn without_blanks(history: [Entry]) -> List<Entry> {
  claim result == history.filter(is_evidence)

  history.filter(entry => entry is not :slip(_) or is_marked(entry))
}

pub fn Pupil.slips(self) -> List<Slip> {
  claim every slip: Slip { result.has(slip) == @history.has(:slip(slip)) }

  @history.filter_map(slip_in)
}

fn slip_in(entry: Entry) -> Slip? {
  if entry is :slip(slip) { slip } else { none }
}

pub fn Pupil.slips_on(self, day: time.Date) -> List<Slip> {
  claim every slip: Slip {
    result.has(slip) == (slip.day == day and @history.has(:slip(slip)))
  }

  @slips().filter(slip => slip.day == day)
}

pub fn Pupil.last_bad_slip(self, skill: Skill) -> Slip? {
  spec last = @counted().last_where(entry => falls_short(entry, skill))
  claim if result is some(slip) { last == Entry.slip(slip) } else { last is none }

  slip_in(
    try @counted().last_where(
      entry => entry is :slip(slip)
        and slip.code.skill == skill
        and slip.outcome is :marked(missed)
        and verdict(missed.size, skill.questions) != :good
    )
  )
}

// The seed comes from the day and the pupil. So the slip that's previewed is the one that's
// printed, and two children who sit together with the same skill have different slips.
pub fn Pupil.new_slip(self, day: time.Date, skill: Skill, is_check: Bool = false) -> Slip {
  claim result.day == day and result.code.skill == skill and result.is_check == is_check
  claim result.helper_id is none and asks_evenly(result.code)

  // It's unmarked, and can't be taken for a slip that the pupil has had already.
  claim result.outcome == :unmarked and not @history.any(entry => is_entry_for(entry, result))

  serial = (day.day_number() * 512 + @id % seed_count).floor_mod(seed_count)

  // The multiplier shares no factor with `seed_count`, so it only shuffles the seeds. That keeps
  // neighbours' codes from looking alike.
  var slip = Slip { day, code: Code.for_new_slip(skill, serial * 570_773 % seed_count), is_check }

  // The day's check has this code if the pupil has since been moved to its skill.
  while @position_of(slip) is not none {
    slip = Slip {
      day,
      code: Code.for_new_slip(skill, (slip.code.short_seed() + 1) % seed_count),
      is_check,
    }
  }

  slip
}

// A pupil's slips are told apart by their days and codes.
pub spec fn is_entry_for(entry: Entry, slip: Slip) -> Bool {
  entry is :slip(recorded) and recorded.day == slip.day and recorded.code == slip.code
}

// Records that a slip has been printed. Printing it again changes nothing.
pub fn Pupil.hand_out(edit self, slip: Slip) {
  claim (@id, @name, @born) == old (@id, @name, @born)
  claim if is_in_order(old @history) { is_in_order(@history) }
  claim if (old @history).any(entry => is_entry_for(entry, slip)) {
    @history == old @history
  } else {
    is_added(old @history, @history, :slip(slip))
  }

  // These follow from that, and are what a run of printings needs.
  claim @history.any(entry => is_entry_for(entry, slip))
  claim every entry in old @history { @history.has(entry) }
  claim every first: List<Entry> {
    if only_adds(first, old @history) { only_adds(first, @history) }
  }

  if @position_of(slip) is not none { return }
  add_by_day(edit @history, :slip(slip))
  prove every first: List<Entry> {
    if only_adds(first, old @history) { only_adds(first, @history) }
  } by {
    if only_adds(first, old @history) {
      order.adding_again(first, old @history, @history, :slip(slip))
    }
  }
}

fn Pupil.position_of(self, wanted: Slip) -> Size? {
  @history.find_where(
    entry => entry is :slip(slip) and slip.day == wanted.day and slip.code == wanted.code
  )
}

// Changes what became of a slip. Another tab may have forgotten it, and then nothing happens.
pub fn Pupil.mark(edit self, slip: Slip, outcome: Outcome) {
  require outcome.fits(slip.code.skill.questions)
  claim is_marking(old self, self, slip, outcome)
  claim if is_in_order(old @history) { is_in_order(@history) }

  at = @position_of(slip) else return
  :slip(latest) = @history[at] else return
  @history[at] = :slip(Slip { ..latest, outcome })
}

pub fn Pupil.toggle_miss(edit self, slip: Slip, number: Int) {
  claim is_toggling(old self, self, slip, number)
  claim if is_in_order(old @history) { is_in_order(@history) }

  at = @position_of(slip) else return
  :slip(latest) = @history[at] else return
  @mark(slip, latest.outcome.toggled(number, slip.code.skill.questions))
}

// The slip has the outcome now, and nothing else about the pupil has changed.
pub spec fn is_marking(before: Pupil, after: Pupil, slip: Slip, outcome: Outcome) -> Bool {
  at = before.history.find_where(entry => is_entry_for(entry, slip)) else return after == before
  (after.id, after.name, after.born) == (before.id, before.name, before.born)
    and after.history.size == before.history.size
    and (every i in 0..before.history.size { i == at or after.history[i] == before.history[i] })
    and before.history[at] is :slip(was)
    and after.history[at] is :slip(now)
    and (now.day, now.code, now.is_check, now.outcome) == (was.day, was.code, was.is_check, outcome)
    and now.helper_id == was.helper_id
}

// A toggle starts from the marks that are recorded, which may be newer than those on `slip`.
pub spec fn is_toggling(before: Pupil, after: Pupil, slip: Slip, number: Int) -> Bool {
  at = before.history.find_where(entry => is_entry_for(entry, slip)) else return after == before
  at < after.history.size
    and before.history[at] is :slip(was)
    and after.history[at] is :slip(now)
    and is_marking(before, after, slip, now.outcome)
    and is_toggle(was.outcome, now.outcome, number, slip.code.skill.questions)
}

pub fn Pupil.effect_of(self, slip: Slip) -> Effect {
  counted = @counted()
  effects_of(counted)[counted.find(:slip(slip)) else return :stayed]
}

// Forgets a day's slips that haven't been marked, so that the day can be planned afresh.
pub fn Pupil.forget_unmarked(edit self, day: time.Date) {
  claim (@id, @name, @born) == old (@id, @name, @born)
  claim @history == (old @history).filter(entry => outlasts_planning_again(entry, day))
  claim if is_in_order(old @history) { is_in_order(@history) }

  @history.retain(
    entry => not (entry is :slip(slip) and slip.day == day and slip.outcome == :unmarked)
  )
}

pub spec fn outlasts_planning_again(entry: Entry, day: time.Date) -> Bool {
  :slip(slip) = entry else return true
  slip.day != day or slip.outcome is :absent | :marked(_)
}

// Records a lesson, after all of the marks that led to it. Another tab may have ended the wait, and
// then nothing happens.
pub fn Pupil.teach(edit self, skill: Skill, today: time.Date) {
  claim (@id, @name, @born) == old (@id, @name, @born)
  claim if is_in_order(old @history) { is_in_order(@history) }
  claim if (old self).standing() returns before {
    if before.is_waiting(skill) {
      is_added(old @history, @history, :lesson(Lesson { day: (old self).lesson_day(today), skill }))
    } else {
      @history == old @history
    }
  }

  if not @standing().is_waiting(skill) { return }
  lesson = Lesson { day: @lesson_day(today), skill }
  add_by_day(edit @history, :lesson(lesson))
}

// It's today, or the day of the latest marked slip if that's later.
fn Pupil.lesson_day(self, today: time.Date) -> time.Date {
  claim result >= today
  claim every entry in @history {
    if entry is :slip(slip) and slip.outcome is :marked(_) { slip.day <= result }
  }

  claim result == today
    or @history.any(it => it is :slip(slip) and slip.outcome is :marked(_) and slip.day == result)

  var day = today
  for entry in @history {
    if entry is :slip(slip) and slip.outcome is :marked(_) and slip.day > day { day = slip.day }
  }

  day
}

// Two lessons can have the same day and skill, so this goes by its place in the history too. If
// another tab has changed what's there, nothing happens.
pub fn Pupil.take_back_lesson(edit self, position: Size, lesson: Lesson) {
  claim (@id, @name, @born) == old (@id, @name, @born)
  claim if is_in_order(old @history) { is_in_order(@history) }
  claim if position < old @history.size and (old @history)[position] == :lesson(lesson) {
    @history == (old @history)[..position] + (old @history)[position + 1..]
  } else {
    @history == old @history
  }

  if @history.get(position) == Entry.lesson(lesson) { _ = @history.remove(position) }
}

// A move starts its skill afresh, so it goes before any slips of that skill that are still to
// be done. Whether it replaces or undoes earlier ones is for `as_counted` to say.
pub fn Pupil.move_to(edit self, skill: Skill, today: time.Date) {
  claim is_permutation(@history.filter(is_dated), (old @history).filter(is_dated))
  claim if @standing() returns standing { standing.next_skill() == skill }
  claim if @standing() returns standing {
    every other: Skill { not standing.is_waiting(other) }
  }

  claim if is_in_order(old @history) { is_in_order(@history) }

  // No earlier move is forgotten, and the new one doesn't depend on absent or unmarked slips.
  claim @history == old @history
    or without_blanks(@history)
      == without_blanks(old @history) + [move_for(without_blanks(old @history), skill)]

  // A move that's recorded wipes the marks of none of its skill's slips that are still to be done.
  claim if @history != old @history {
    every i, entry in @history {
      if is_awaited(entry, skill, today) { @history[i..].all(later => later is :slip(_)) }
    }
  }

  if is_at(@counted(), skill) { return }
  marks = without_blanks(@history)
  move = move_for(marks, skill)
  @history = with_move(@history, move, skill, today)
  prove @history.filter(is_evidence) == marks + [move]
  prove if @counted() returns counted { placements.stands_at(counted, skill) }
}

// The move goes last, but for its skill's first slip that's still to be done and any such that
// count after it.
fn with_move(history: [Entry], move: Entry, skill: Skill, today: time.Date) -> List<Entry> {
  require move.moves_to() == skill
  claim is_permutation(result.filter(is_dated), history.filter(is_dated))
  claim result.filter(is_evidence) == history.filter(is_evidence) + [move]
  claim if is_in_order(history) { is_in_order(result) }
  claim any at in 0..result.size {
    result[at] == move
      and (every i in 0..at { not is_awaited(result[i], skill, today) })
      and every i in at + 1..result.size { is_to_be_done(result[i], today) }
  }

  unsorted = as_counted(history + [move])
  counted = in_order(unsorted)
  first = counted.find_where(entry => is_awaited(entry, skill, today)) else counted.size
  taken = counted[first..].filter(entry => is_to_be_done(entry, today))
  past = history.filter(entry => not taken.has(entry))
  coming = in_order(history.filter(entry => taken.has(entry)))
  moved = past[..] + [move] + coming[..]

  proof permutation_partition(history, entry => not taken.has(entry), entry => taken.has(entry))
  prove is_permutation(past + coming, history)
  proof permutation_filter(past + coming, history, is_dated)
  prove moved.filter(is_dated) == (past + coming).filter(is_dated)
  prove moved[past.size] == move
  prove every entry in coming { is_to_be_done(entry, today) }
  proof permutation_filter(counted, unsorted, is_dated)
  prove is_permutation(counted.filter(is_dated), history.filter(is_dated))
  prove every entry in history.filter(is_dated) { counted.filter(is_dated).has(entry) }
  prove every entry in history { not is_dated(entry) or counted.has(entry) }
  prove every entry in counted { not is_awaited(entry, skill, today) or taken.has(entry) }

  prove every entry in past { not is_awaited(entry, skill, today) }
  proof filter_none(coming, is_evidence)
  proof order.striking_out_spares(history, entry => not taken.has(entry), is_evidence)
  prove past.filter(is_evidence) == history.filter(is_evidence)
  prove if is_in_order(history) { is_in_order(moved) } by {
    if is_in_order(history) {
      order.dropping_slips_keeps_the_order(history, 0, entry => not taken.has(entry))
      prove past == history[..0] + history[0..].filter(entry => not taken.has(entry))
      prove every entry in history.filter(entry => taken.has(entry)) { not is_marked(entry) }
      order.a_move_joins_ordered_parts(past, move, coming)
    }
  }

  moved
}

fn is_to_be_done(entry: Entry, today: time.Date) -> Bool {
  entry is :slip(slip) and slip.day >= today and slip.outcome is not :marked(_)
}

fn is_awaited(entry: Entry, skill: Skill, today: time.Date) -> Bool {
  is_to_be_done(entry, today) and entry is :slip(slip) and slip.code.skill == skill
}
