// What each pupil is to get on one day.
import time
import ./drills { asks_evenly }
import ./helpers { Seat, helpers_to_name, suggest_checks, suggest_helpers }
import ./progress { Reason, leads_to_mastery, standing_after }
import ./pupils { Pupil }
import ./skills { Skill }
import ./slips { Outcome, Slip }

part proofs/plan

pub data Helper { id: Int, name: Text }

pub data Assignment {
  key pupil_id: Int,
  name: Text,
  slip: Slip,
  reason: Reason,
  // Whether the slip has been printed before, and whether it's to be printed now.
  is_printed: Bool,
  is_chosen: Bool,
  // Marks that came in after the slip was printed have taken the pupil to another skill.
  is_outdated: Bool,
  // Whom the slip names now. The helper that it keeps may no longer be fit to.
  helper: Helper?,
  check: Slip?,
  // The first of the pupil's skills that wait for a lesson now.
  needs_lesson: Skill?,
}

// `ticks` has the boxes that the teacher has ticked or unticked, by pupil.
pub data Choices { day: time.Date, ticks: Map<Int, Bool> = Map(), has_checks: Bool = true }

// Returns an assignment for each pupil, in their order. The promises that its claims name are
// spelled out at the end of this file.
pub fn plan_day(pupils: [Pupil], choices: Choices) -> List<Assignment> {
  claim result.size == pupils.size
  claim every i, pupil in pupils { belongs_to(result[i], pupil) }
  claim every i, pupil in pupils { is_chosen_as_ticked(result[i], pupil, pupils, choices) }
  claim every own in result { is_main_slip_for(own.slip, choices.day) }
  claim every i, pupil in pupils { is_as_printed_or_new(result[i], pupil, choices.day) }
  claim every i, pupil in pupils { respects_waits(result[i], pupil) }
  claim every i, pupil in pupils { is_even_if_new(result[i], pupil) }

  claim every i, pupil in pupils { helper_is_an_older_master(result[i], pupil, pupils) }
  claim every own in result { helper_is_at_school(own, result) }
  claim every own in result { names_no_helper_but_its_own(own) }
  claim if have_own_ids(pupils) { nobody_helps_more_than_two(result, pupils) }
  claim if have_own_ids(pupils) { no_new_slip_is_a_helpers_third(result) }

  // Each pupil gets a slip of their own.
  is_new_day = pupils.all(pupil => pupil.slips_on(choices.day).is_empty())
  bare = pupils.map(pupil => assign(pupil, choices, is_new_day))

  // Helpers are chosen for those slips, and checks for the children who are left without one.
  seats = List.filled_by(pupils.size, i => seat_for(pupils[i], bare[i], pupils))
  kept = suggest_helpers(seats)
  named = helpers_to_name(seats, kept)
  checks = suggest_checks(seats, named)

  offers_checks = choices.has_checks and is_new_day
  plan = List.filled_by(pupils.size, i => {
    check = if offers_checks { checks[i] } else { none }
    bare[i].with_helper(helper_at(named[i], pupils)).with_check(pupils[i], check)
  })

  proof helpers_by_their_ids(plan, pupils, bare, seats, kept, named)
  plan
}

// A pupil who already has a slip for the day keeps it. Once a day has been printed, only its
// unmarked slips are printed again, unless others are ticked.
fn assign(pupil: Pupil, choices: Choices, is_new_day: Bool) -> Assignment {
  claim (result.pupil_id, result.name) == (pupil.id, pupil.name)
  claim result.is_printed or result.slip.outcome == :unmarked
  claim result.slip.day == choices.day and not result.slip.is_check
  claim if result.is_printed {
    pupil.history.has(:slip(result.slip))
  } else {
    pupil.slips_on(choices.day).all(slip => slip.is_check)
  }

  claim match choices.ticks.get(pupil.id) {
    some(is_ticked) => result.is_chosen == is_ticked
    none => result.is_chosen or not is_new_day
  }

  claim result.is_printed or result.slip.code.skill == pupil.standing().next_skill()
  claim if result.check is some(check) { pupil.history.has(:slip(check)) }
  claim respects_waits(result, pupil) and is_even_if_new(result, pupil)

  standing = pupil.standing()
  slips = pupil.slips_on(choices.day)
  printed = copy slips.first_where(slip => not slip.is_check)
  slip = printed else pupil.new_slip(choices.day, standing.next_skill())
  is_awaiting_marks = printed?.outcome == Outcome.unmarked
  Assignment {
    pupil_id: pupil.id,
    name: pupil.name,
    slip,
    reason: standing.reason_for(slip.code.skill),
    is_printed: printed is not none,
    is_chosen: choices.ticks.get(pupil.id) else (is_new_day or is_awaiting_marks),
    is_outdated: slip.outcome == :unmarked and slip.code.skill != standing.next_skill(),
    helper: none,
    check: slips.first_where(other => other.is_check),
    needs_lesson: Skill.all.first_where(skill => standing.is_waiting(skill)),
  }
}

// Leaving a pupil out of a reprint doesn't mean that they'll be away.
fn seat_for(pupil: Pupil, assignment: Assignment, pupils: [Pupil]) -> Seat {
  claim is_seated(result, pupil, assignment, pupils)

  Seat {
    born: pupil.born,
    standing: pupil.standing(),
    skill: assignment.slip.code.skill,
    is_present: if assignment.is_printed {
      assignment.slip.outcome != :absent
    } else {
      assignment.is_chosen
    },
    printing: if assignment.is_printed {
      :again(pupils.find_where(helper => helper.id == assignment.slip.helper_id))
    } else {
      :first
    },
  }
}

fn helper_at(position: Size?, pupils: [Pupil]) -> Helper? {
  claim is_named(result, position, pupils)

  pupil = pupils[try position]
  Helper { id: pupil.id, name: pupil.name }
}

// A new slip keeps the helper that it names.
fn Assignment.with_helper(self, helper: Helper?) -> Assignment {
  claim is_completed(self, result) and result.helper == helper and result.check == @check

  slip = if @is_printed { @slip } else { Slip { ..@slip, helper_id: helper?.id } }
  Assignment { ..self, slip, helper }
}

fn Assignment.with_check(take self, pupil: Pupil, skill: Skill?) -> Assignment {
  claim result == Assignment { ..old self, check: result.check }
  claim is_checked_as_suggested(old @check, result.check, skill)

  if skill is some(checked) { @check = pupil.new_slip(@slip.day, checked, is_check: true) }
  self
}

// The slips that go to the printer for this pupil.
pub fn Assignment.slips_to_print(self) -> List<Slip> {
  // A pupil who's chosen gets something, and that includes all that they still have to do.
  claim result.is_empty() == not @is_chosen
  claim every slip in result { slip == @slip or slip == @check }
  claim every slip: Slip {
    if @is_chosen and (slip == @slip or slip == @check) and slip.outcome == :unmarked {
      result.has(slip)
    }
  }

  // A slip that's been entered is never mixed in with those.
  claim result.all(slip => slip.outcome == :unmarked)
    or result.all(slip => slip.outcome != :unmarked)

  if not @is_chosen { return [] }
  slips: List<Slip> = if @check is some(check) { [@slip, check] } else { [@slip] }
  unmarked = slips.filter(slip => slip.outcome == :unmarked)
  if unmarked.is_empty() { slips } else { unmarked }
}

// These are plan_day's promises. `own` is one pupil's assignment.

spec fn belongs_to(own: Assignment, pupil: Pupil) -> Bool {
  own.pupil_id == pupil.id and own.name == pupil.name
}

// With no tick, a new day leaves nobody out.
spec fn is_chosen_as_ticked(
  own: Assignment,
  pupil: Pupil,
  pupils: [Pupil],
  choices: Choices,
) -> Bool {
  match choices.ticks.get(pupil.id) {
    some(is_ticked) => own.is_chosen == is_ticked
    none => own.is_chosen or pupils.any(it => not it.slips_on(choices.day).is_empty())
  }
}

spec fn is_main_slip_for(slip: Slip, day: time.Date) -> Bool {
  slip.day == day and not slip.is_check
}

// A slip that's been printed stays as it is. A new one is its pupil's first of the day but for
// checks, and keeps the helper that it names.
spec fn is_as_printed_or_new(own: Assignment, pupil: Pupil, day: time.Date) -> Bool {
  if own.is_printed { return pupil.history.has(:slip(own.slip)) }
  pupil.slips_on(day).all(slip => slip.is_check) and own.slip.helper_id == own.helper?.id
}

// No new slip or check is for a skill that's held, and a key names the first skill that waits.
spec fn respects_waits(own: Assignment, pupil: Pupil) -> Bool {
  standing = standing_after(pupil.counted()) else return false
  (own.is_printed or not standing.is_held(own.slip.code.skill))
    and (if own.check is some(check) {
      pupil.history.has(:slip(check)) or not standing.is_held(check.code.skill)
    })
    and (if own.needs_lesson is some(first) { standing.is_waiting(first) })
    and every skill: Skill {
      if standing.is_waiting(skill) { own.needs_lesson is some(first) and Int(first) <= Int(skill) }
    }
}

// Every new slip or check of times tables asks equally about each of its tables.
spec fn is_even_if_new(own: Assignment, pupil: Pupil) -> Bool {
  (own.is_printed or asks_evenly(own.slip.code))
    and if own.check is some(check) { pupil.history.has(:slip(check)) or asks_evenly(check.code) }
}

// The helper's own history shows mastery of the skill that's on the slip.
spec fn helper_is_an_older_master(own: Assignment, learner: Pupil, pupils: [Pupil]) -> Bool {
  helper = own.helper else return true
  pupils.any(
    pupil => pupil.id == helper.id
      and pupil.name == helper.name
      and pupil.born < learner.born
      and leads_to_mastery(pupil.counted(), own.slip.code.skill)
  )
}

// The helper isn't one who's marked absent, or who was left out of the day.
spec fn helper_is_at_school(own: Assignment, plan: [Assignment]) -> Bool {
  helper = own.helper else return true
  plan.any(
    it => it.pupil_id == helper.id
      and it.slip.outcome != :absent
      and (it.is_printed or it.is_chosen)
  )
}

spec fn names_no_helper_but_its_own(own: Assignment) -> Bool {
  own.helper is none or own.helper?.id == own.slip.helper_id
}

spec fn nobody_helps_more_than_two(plan: [Assignment], pupils: [Pupil]) -> Bool {
  every j in 0..pupils.size { plan.count(it => it.helper?.id == pupils[j].id) <= 2 }
}

// This counts every slip that keeps the helper, whoever is in this printing or named in it.
spec fn no_new_slip_is_a_helpers_third(plan: [Assignment]) -> Bool {
  every own in plan {
    if not own.is_printed and own.slip.helper_id is some(id) {
      plan.count(it => it.slip.helper_id == id) <= 2
    }
  }
}

pub spec fn have_own_ids(pupils: [Pupil]) -> Bool {
  every i in 0..pupils.size {
    every j in 0..i { pupils[j].id != pupils[i].id }
  }
}
