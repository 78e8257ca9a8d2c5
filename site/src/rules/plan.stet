// What each pupil is to get on one day.
import time
import ./drills { asks_evenly }
import ./helpers { Seat, helpers_to_name, suggest_checks, suggest_helpers }
import ./progress { Reason, leads_to_mastery, standing_after }
import ./pupils { Pupil }
import ./skills { Skill }
import ./slips { Outcome, Slip }

part proofs/plan

pub data Helper { id: Int, name: Text }

pub data Assignment {
  key pupil_id: Int,
  name: Text,
  slip: Slip,
  reason: Reason,
  // Whether the slip has been printed before, and whether it's to be printed now.
  is_printed: Bool,
  is_chosen: Bool,
  // Marks that came in after the slip was printed have taken the pupil to another skill.
  is_outdated: Bool,
  // Whom the slip names now. The helper that it keeps may no longer be fit to.
  helper: Helper?,
  check: Slip?,
  // The first of the pupil's skills that wait for a lesson now.
  needs_lesson: Skill?,
}

// `ticks` has the boxes that the teacher has ticked or unticked, by pupil.
pub data Choices { day: time.Date, ticks: Map<Int, Bool> = Map(), has_checks: Bool = true }

pub fn plan_day(pupils: [Pupil], choices: Choices) -> List<Assignment> {
  claim result.size == pupils.size

  claim every i, pupil in pupils {
    result[i].pupil_id == pupil.id and result[i].name == pupil.name
  }

  // A pupil's slip is chosen as the teacher has ticked it. With no tick, a new day leaves nobody
  // out.
  claim every i, pupil in pupils {
    match choices.ticks.get(pupil.id) {
      some(is_ticked) => result[i].is_chosen == is_ticked
      none => result[i].is_chosen or pupils.any(it => not it.slips_on(choices.day).is_empty())
    }
  }

  // A helper is an older pupil whose own history shows mastery of the skill that's on the slip.
  claim every i in 0..pupils.size {
    if result[i].helper is some(helper) {
      pupils.any(
        pupil => pupil.id == helper.id
          and pupil.name == helper.name
          and pupil.born < pupils[i].born
          and leads_to_mastery(pupil.counted(), result[i].slip.code.skill)
      )
    }
  }

  // A helper isn't one who's marked absent, or who was left out of the day.
  claim every i in 0..pupils.size {
    if result[i].helper is some(helper) {
      result.any(
        own => own.pupil_id == helper.id
          and own.slip.outcome != :absent
          and (own.is_printed or own.is_chosen)
      )
    }
  }

  // Nobody helps more than two children.
  claim if have_own_ids(pupils) {
    every j in 0..pupils.size { result.count(it => it.helper?.id == pupils[j].id) <= 2 }
  }

  // A slip that's been printed stays as it is, and a new one keeps the helper that it names. No
  // slip ever names another.
  claim every i, pupil in pupils {
    if result[i].is_printed {
      pupil.history.has(:slip(result[i].slip))
    } else {
      pupil.slips_on(choices.day).all(slip => slip.is_check)
        and result[i].slip.helper_id == result[i].helper?.id
    }
  }

  claim every own in result { own.slip.day == choices.day and not own.slip.is_check }
  claim every own in result { own.helper is none or own.helper?.id == own.slip.helper_id }

  // A new slip is never the third to keep a helper, whoever is in this printing or named in it.
  claim if have_own_ids(pupils) {
    every own in result {
      if not own.is_printed and own.slip.helper_id is some(id) {
        result.count(it => it.slip.helper_id == id) <= 2
      }
    }
  }

  // No new slip or check is for a skill that's held, and a key names the first skill that waits.
  claim every i, pupil in pupils { respects_waits(result[i], pupil) }

  // Every new slip or check of times tables asks equally about each of its tables.
  claim every i, pupil in pupils { is_even_if_new(result[i], pupil) }

  // Once a day has been printed, only its unmarked slips are printed again unless others are
  // ticked.
  is_new_day = pupils.all(pupil => pupil.slips_on(choices.day).is_empty())
  bare = pupils.map(pupil => assign(pupil, choices, is_new_day))
  seats = List.filled_by(pupils.size, i => seat_for(pupils[i], bare[i], pupils))
  prove every i in 0..pupils.size { is_seated(seats[i], pupils[i], bare[i], pupils) }
  prove every i in 0..pupils.size { respects_waits(bare[i], pupils[i]) }
  kept = suggest_helpers(seats)
  helpers = helpers_to_name(seats, kept)
  checks = suggest_checks(seats, helpers)
  var plan = List<Assignment>()
  for i, pupil in pupils {
    invariant plan.size == i
    invariant every k in 0..i {
      is_completed(bare[k], plan[k]) and is_named(plan[k].helper, helpers[k], pupils)
    }

    invariant every k in 0..i {
      is_checked_as_suggested(bare[k].check, plan[k].check, checks[k])
    }

    helper = helpers[i].map(j => Helper { id: pupils[j].id, name: pupils[j].name })
    var assignment = bare[i].with_helper(helper)
    if choices.has_checks and is_new_day and checks[i] is some(skill) {
      assignment.check = pupil.new_slip(choices.day, skill, is_check: true)
    }

    prove is_checked_as_suggested(bare[i].check, assignment.check, checks[i])
    plan.push(assignment)
  }

  // These carry what's known of the seats, by position, over to the plan, by id.
  prove every i in 0..pupils.size { plan[i].pupil_id == pupils[i].id }
  prove every i in 0..pupils.size {
    if plan[i].helper is some(helper) {
      helpers[i] is some(j)
        and j < pupils.size
        and seats[j].is_present
        and plan[j].pupil_id == helper.id
    }
  }

  prove every i in 0..pupils.size { plan[i].is_printed or helpers[i] == kept[i] }
  prove every i in 0..pupils.size {
    if seats[i].is_present {
      plan[i].slip.outcome != :absent and (plan[i].is_printed or plan[i].is_chosen)
    }
  }

  prove every i in 0..pupils.size {
    every j in 0..pupils.size {
      if have_own_ids(pupils) { (plan[i].slip.helper_id == pupils[j].id) == (kept[i] == j) }
    }
  }

  prove every i in 0..pupils.size {
    if not plan[i].is_printed and kept[i] is some(j) {
      j < pupils.size and kept.count(helper => helper == j) <= 2
    }
  }

  proof if have_own_ids(pupils) { counted_as_suggested(plan, pupils, kept, helpers) }
  plan
}

spec fn respects_waits(own: Assignment, pupil: Pupil) -> Bool {
  standing = standing_after(pupil.counted()) else return false
  (own.is_printed or not standing.is_held(own.slip.code.skill))
    and (if own.check is some(check) {
      pupil.history.has(:slip(check)) or not standing.is_held(check.code.skill)
    })
    and (if own.needs_lesson is some(first) { standing.is_waiting(first) })
    and every skill: Skill {
      if standing.is_waiting(skill) { own.needs_lesson is some(first) and Int(first) <= Int(skill) }
    }
}

spec fn is_even_if_new(own: Assignment, pupil: Pupil) -> Bool {
  (own.is_printed or asks_evenly(own.slip.code))
    and if own.check is some(check) { pupil.history.has(:slip(check)) or asks_evenly(check.code) }
}

pub spec fn have_own_ids(pupils: [Pupil]) -> Bool {
  every i in 0..pupils.size {
    every j in 0..i { pupils[j].id != pupils[i].id }
  }
}

// A pupil who already has a slip for the day keeps it.
fn assign(pupil: Pupil, choices: Choices, is_new_day: Bool) -> Assignment {
  claim (result.pupil_id, result.name) == (pupil.id, pupil.name)
  claim result.is_printed or result.slip.outcome == :unmarked
  claim result.slip.day == choices.day and not result.slip.is_check
  claim if result.is_printed {
    pupil.history.has(:slip(result.slip))
  } else {
    pupil.slips_on(choices.day).all(slip => slip.is_check)
  }

  claim match choices.ticks.get(pupil.id) {
    some(is_ticked) => result.is_chosen == is_ticked
    none => result.is_chosen or not is_new_day
  }

  claim result.is_printed or result.slip.code.skill == pupil.standing().next_skill()
  claim if result.check is some(check) { pupil.history.has(:slip(check)) }
  claim respects_waits(result, pupil)

  standing = pupil.standing()
  slips = pupil.slips_on(choices.day)
  printed = copy slips.first_where(slip => not slip.is_check)
  slip = printed else pupil.new_slip(choices.day, standing.next_skill())
  is_awaiting_marks = printed?.outcome == Outcome.unmarked
  Assignment {
    pupil_id: pupil.id,
    name: pupil.name,
    slip,
    reason: standing.reason_for(slip.code.skill),
    is_printed: printed is not none,
    is_chosen: choices.ticks.get(pupil.id) else (is_new_day or is_awaiting_marks),
    is_outdated: slip.outcome == :unmarked and slip.code.skill != standing.next_skill(),
    helper: none,
    check: slips.first_where(other => other.is_check),
    needs_lesson: Skill.all.first_where(skill => standing.is_waiting(skill)),
  }
}

// A new slip keeps the helper that it names.
fn Assignment.with_helper(self, helper: Helper?) -> Assignment {
  claim is_completed(self, result) and result.helper == helper and result.check == @check

  slip = if @is_printed { @slip } else { Slip { ..@slip, helper_id: helper?.id } }
  Assignment { ..self, slip, helper }
}

// Leaving a pupil out of a reprint doesn't mean that they'll be away.
fn seat_for(pupil: Pupil, assignment: Assignment, pupils: [Pupil]) -> Seat {
  claim is_seated(result, pupil, assignment, pupils)

  Seat {
    born: pupil.born,
    standing: pupil.standing(),
    skill: assignment.slip.code.skill,
    is_present: if assignment.is_printed {
      assignment.slip.outcome != :absent
    } else {
      assignment.is_chosen
    },
    printing: if assignment.is_printed {
      :again(pupils.find_where(helper => helper.id == assignment.slip.helper_id))
    } else {
      :first
    },
  }
}

// The slips that go to the printer for this pupil.
pub fn Assignment.slips_to_print(self) -> List<Slip> {
  // A pupil who's chosen gets something, and that includes all that they still have to do.
  claim result.is_empty() == not @is_chosen
  claim every slip in result { slip == @slip or slip == @check }
  claim every slip: Slip {
    if @is_chosen and (slip == @slip or slip == @check) and slip.outcome == :unmarked {
      result.has(slip)
    }
  }

  // A slip that's been entered is never mixed in with those.
  claim result.all(slip => slip.outcome == :unmarked)
    or result.all(slip => slip.outcome != :unmarked)

  if not @is_chosen { return [] }
  slips: List<Slip> = if @check is some(check) { [@slip, check] } else { [@slip] }
  unmarked = slips.filter(slip => slip.outcome == :unmarked)
  if unmarked.is_empty() { slips } else { unmarked }
}
