// What each pupil is to get on one day.
import time
import ./helpers { Seat, suggest_checks, suggest_helpers }
import ./progress { Reason }
import ./pupils { Pupil }
import ./slips { Outcome, Slip }

pub data Helper { id: Int, name: Text }

pub data Assignment {
  key pupil_id: Int,
  name: Text,
  slip: Slip,
  reason: Reason,
  // Whether the slip has been printed before, and whether it's to be printed now.
  is_printed: Bool,
  is_chosen: Bool,
  // Marks that came in after the slip was printed have moved the pupil to another skill.
  is_outdated: Bool,
  helper: Helper?,
  check: Slip?,
}

// `ticks` has the boxes that the teacher has ticked or unticked, by pupil.
pub data Choices { day: time.Date, ticks: Map<Int, Bool> = Map(), has_checks: Bool = true }

pub fn plan_day(pupils: [Pupil], choices: Choices) -> List<Assignment> {
  claim result.size == pupils.size

  // A helper is an older pupil whose own history shows mastery of the skill that's on the slip.
  claim every i in 0..pupils.size {
    if result[i].helper is some(helper) {
      pupils.any(
        pupil => pupil.id == helper.id
          and pupil.name == helper.name
          and pupil.born < pupils[i].born
          and pupil.standing().has_mastered(result[i].slip.code.skill)
      )
    }
  }

  // Once a day has been printed, only its unmarked slips are printed again unless others are
  // ticked.
  is_new_day = pupils.all(pupil => pupil.slips_on(choices.day).is_empty())
  var plan = pupils.map(pupil => assign(pupil, choices, is_new_day))
  seats = List.filled_by(pupils.size, i => seat_for(pupils[i], plan[i]))
  helpers = suggest_helpers(seats)
  checks = suggest_checks(seats, helpers)
  for i, edit assignment in plan {
    assignment.helper = helpers[i].map(j => Helper { id: pupils[j].id, name: pupils[j].name })
    if choices.has_checks and is_new_day and checks[i] is some(skill) {
      assignment.check = pupils[i].new_slip(choices.day, skill, is_check: true)
    }
  }

  plan
}

// A pupil who already has a slip for the day keeps it.
fn assign(pupil: Pupil, choices: Choices, is_new_day: Bool) -> Assignment {
  claim result.is_printed or result.slip.code.skill == pupil.standing().next_skill()

  standing = pupil.standing()
  slips = pupil.slips_on(choices.day)
  printed = copy slips.first_where(slip => not slip.is_check)
  slip = printed else pupil.new_slip(choices.day, standing.next_skill())
  is_awaiting_marks = printed?.outcome == Outcome.unmarked
  Assignment {
    pupil_id: pupil.id,
    name: pupil.name,
    slip,
    reason: standing.reason_for(slip.code.skill),
    is_printed: printed is not none,
    is_chosen: choices.ticks.get(pupil.id) else (is_new_day or is_awaiting_marks),
    is_outdated: slip.outcome == :unmarked and slip.code.skill != standing.next_skill(),
    helper: none,
    check: slips.first_where(other => other.is_check),
  }
}

// Leaving a pupil out of a reprint doesn't mean that they'll be away.
fn seat_for(pupil: Pupil, assignment: Assignment) -> Seat {
  Seat {
    born: pupil.born,
    standing: pupil.standing(),
    skill: assignment.slip.code.skill,
    is_present: if assignment.is_printed {
      assignment.slip.outcome != :absent
    } else {
      assignment.is_chosen
    },
  }
}

// The slips that go to the printer for this pupil.
pub fn Assignment.slips_to_print(self) -> List<Slip> {
  if not @is_chosen { return [] }
  if @check is some(check) { [@slip, check] } else { [@slip] }
}
