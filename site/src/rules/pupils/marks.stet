// A pupil's slips, from printing to marking.
part of pupils

pub fn Pupil.slips(self) -> List<Slip> {
  claim every slip: Slip { result.has(slip) == @history.has(:slip(slip)) }

  @history.filter_map(slip_in)
}

fn slip_in(entry: Entry) -> Slip? {
  if entry is :slip(slip) { slip } else { none }
}

pub fn Pupil.slips_on(self, day: time.Date) -> List<Slip> {
  claim every slip: Slip {
    result.has(slip) == (slip.day == day and @history.has(:slip(slip)))
  }

  @slips().filter(slip => slip.day == day)
}

// The seed comes from the day and the pupil. So the slip that's previewed is the one that's
// printed, and two children who sit together with the same skill have different slips.
pub fn Pupil.new_slip(self, day: time.Date, skill: Skill, is_check: Bool = false) -> Slip {
  claim result.day == day and result.code.skill == skill and result.is_check == is_check
  claim result.helper_id is none and asks_evenly(result.code)

  // It's unmarked, and can't be taken for a slip that the pupil has had already.
  claim result.outcome == :unmarked and not @history.any(entry => is_entry_for(entry, result))

  serial = (day.day_number() * 512 + @id % seed_count).floor_mod(seed_count)

  // The multiplier shares no factor with `seed_count`, so it only shuffles the seeds. That keeps
  // neighbours' codes from looking alike.
  var slip = Slip { day, code: Code.for_new_slip(skill, serial * 570_773 % seed_count), is_check }

  // The day's check has this code if the pupil has since been moved to its skill.
  while @position_of(slip) is not none {
    slip = Slip {
      day,
      code: Code.for_new_slip(skill, (slip.code.short_seed() + 1) % seed_count),
      is_check,
    }
  }

  slip
}

pub spec fn is_entry_for(entry: Entry, slip: Slip) -> Bool {
  entry is :slip(recorded) and recorded.day == slip.day and recorded.code == slip.code
}

// Records that a slip has been printed. Printing it again changes nothing.
pub fn Pupil.hand_out(edit self, slip: Slip) {
  claim (@id, @name, @born) == old (@id, @name, @born)
  claim if is_in_order(old @history) { is_in_order(@history) }
  claim if (old @history).any(entry => is_entry_for(entry, slip)) {
    @history == old @history
  } else {
    is_added(old @history, @history, :slip(slip))
  }

  // These follow from that, and are what a run of printings needs.
  claim @history.any(entry => is_entry_for(entry, slip))
  claim every entry in old @history { @history.has(entry) }
  claim every first: List<Entry> {
    if only_adds(first, old @history) { only_adds(first, @history) }
  }

  if @position_of(slip) is not none { return }
  add_by_day(edit @history, :slip(slip))
  prove every first: List<Entry> {
    if only_adds(first, old @history) { only_adds(first, @history) }
  } by {
    if only_adds(first, old @history) {
      order.adding_again(first, old @history, @history, :slip(slip))
    }
  }
}

fn Pupil.position_of(self, wanted: Slip) -> Size? {
  @history.find_where(entry => entry is :slip(slip) and slip.is_same_as(wanted))
}

// The slip with the marks that it has now, unless it has been forgotten.
pub fn Pupil.latest(self, slip: Slip) -> Slip? { slip_in(@history[try @position_of(slip)]) }

// Changes what became of a slip. Another tab may have forgotten it, and then nothing happens.
pub fn Pupil.mark(edit self, slip: Slip, outcome: Outcome) {
  require outcome.fits(slip.code.skill.questions)
  claim is_marking(old self, self, slip, outcome)
  claim if is_in_order(old @history) { is_in_order(@history) }

  at = @position_of(slip) else return
  :slip(latest) = @history[at] else return
  @history[at] = :slip(Slip { ..latest, outcome })
}

pub fn Pupil.toggle_miss(edit self, slip: Slip, number: Int) {
  claim is_toggling(old self, self, slip, number)
  claim if is_in_order(old @history) { is_in_order(@history) }

  latest = @latest(slip) else return
  @mark(slip, latest.outcome.toggled(number, slip.code.skill.questions))
}

// The slip has the outcome now, and nothing else about the pupil has changed.
pub spec fn is_marking(before: Pupil, after: Pupil, slip: Slip, outcome: Outcome) -> Bool {
  at = before.history.find_where(entry => is_entry_for(entry, slip)) else return after == before
  (after.id, after.name, after.born) == (before.id, before.name, before.born)
    and after.history.size == before.history.size
    and (every i in 0..before.history.size { i == at or after.history[i] == before.history[i] })
    and before.history[at] is :slip(was)
    and after.history[at] is :slip(now)
    and (now.day, now.code, now.is_check, now.outcome) == (was.day, was.code, was.is_check, outcome)
    and now.helper_id == was.helper_id
}

// A toggle starts from the marks that are recorded, which may be newer than those on `slip`.
pub spec fn is_toggling(before: Pupil, after: Pupil, slip: Slip, number: Int) -> Bool {
  at = before.history.find_where(entry => is_entry_for(entry, slip)) else return after == before
  at < after.history.size
    and before.history[at] is :slip(was)
    and after.history[at] is :slip(now)
    and is_marking(before, after, slip, now.outcome)
    and is_toggle(was.outcome, now.outcome, number, slip.code.skill.questions)
}

// Forgets a day's slips that haven't been marked, so that the day can be planned afresh.
pub fn Pupil.forget_unmarked(edit self, day: time.Date) {
  claim (@id, @name, @born) == old (@id, @name, @born)
  claim @history == (old @history).filter(entry => outlasts_planning_again(entry, day))
  claim if is_in_order(old @history) { is_in_order(@history) }

  @history.retain(
    entry => not (entry is :slip(slip) and slip.day == day and slip.outcome == :unmarked)
  )
}

pub spec fn outlasts_planning_again(entry: Entry, day: time.Date) -> Bool {
  :slip(slip) = entry else return true
  slip.day != day or slip.outcome is :absent | :marked(_)
}
