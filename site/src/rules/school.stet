// The whole class, which is all that the page saves about it.
import json { Json }
import time
import ./codes { Code }
import ./entries { Entry }
import ./names { Name, as_read }
import ./order { only_adds }
import ./plan { Assignment, have_own_ids }
import ./progress { falls_short, standing_after }
import ./pupils { Pupil, Year, is_entry_for, is_marking, is_toggling, outlasts_planning_again }
import ./skills { Skill }
import ./slips { Outcome, Slip }

pub type School {
  pub readonly pupils: List<Pupil> = [],
  next_id: Int = 1,
  pub is_example: Bool = false,
}
  // No two pupils share an id, so a mark can't land on the wrong child.
  // allow(slow-guard): A class fits in one room.
  claim every i in 0..@pupils.size {
    @pupils[i].id < @next_id and every j in 0..i { @pupils[j].id != @pupils[i].id }
  }

pub School is Json

pub fn School.new() -> School { School {} }

pub fn School.pupil(self, id: Int) -> read Pupil? { @pupils.first_where(pupil => pupil.id == id) }

// Slips are handed out by name, so two pupils can't have the same one.
pub fn School.is_name_taken(self, name: Str, except: Int? = none) -> Bool {
  @pupils.any(pupil => pupil.id != except and as_read(pupil.name) == as_read(name))
}

pub fn School.enroll(
  edit self,
  name: Name,
  born: Year,
  start: Skill,
  tag: Int? = none,
) -> ignorable Int {
  // A class that's begun from nobody is the teacher's own, and her own never becomes an example.
  claim @is_example == (old @is_example and not (old @pupils).is_empty())

  if @pupils.is_empty() { @is_example = false }
  @pupils.push(Pupil { id: @next_id, name, born, history: [:placed(start)], tag })
  @next_id += 1
  @next_id - 1
}

// A class gets this as it's put in, so that its pupils can't be taken for those that it replaces.
pub fn School.tag_the_untagged(edit self, tag: Int) {
  for edit pupil in @pupils { pupil.tag = pupil.tag else tag }
}

// The teacher said yes to a name, so that has to match as well as the id. Another tab may have put
// in a class that uses the same ids, or renamed the pupil, which an `Identity` wouldn't show.
pub fn School.remove(edit self, id: Int, name: Str) {
  claim every pupil: Pupil {
    @pupils.has(pupil) == ((pupil.id != id or pupil.name != name) and (old @pupils).has(pupil))
  }

  at = @pupils.find_where(pupil => pupil.id == id and pupil.name == name) else return
  _ = @pupils.remove(at)
}

// Changes one pupil, unless another tab has removed them.
pub fn School.change(edit self, id: Int, make_change: fn(edit Pupil)) {
  at = @pupils.find_where(pupil => pupil.id == id) else return
  var pupil = copy @pupils[at]
  make_change(edit pupil)
  @pupils[at] = Pupil { ..pupil, id }
}

// A mark goes on that pupil's slip, and on nobody else's.
pub fn School.mark(edit self, handout: Handout, outcome: Outcome) {
  claim @pupils.size == old @pupils.size
  claim every i, before in old @pupils {
    if before.id == handout.pupil_id {
      is_marking(before.sorted(), @pupils[i], handout.slip, outcome)
    } else {
      @pupils[i] == before
    }
  }

  @change(handout.pupil_id, pupil => {
    pupil = pupil.sorted()
    pupil.mark(handout.slip, outcome)
  })
}

pub fn School.toggle_miss(edit self, handout: Handout, number: Int) {
  claim @pupils.size == old @pupils.size
  claim every i, before in old @pupils {
    if before.id == handout.pupil_id {
      is_toggling(before.sorted(), @pupils[i], handout.slip, number)
    } else {
      @pupils[i] == before
    }
  }

  @change(handout.pupil_id, pupil => {
    pupil = pupil.sorted()
    pupil.toggle_miss(handout.slip, number)
  })
}

pub fn School.hand_out(edit self, plan: [Assignment]) {
  // Printing changes no mark, and each slip that's printed can then be marked.
  claim have_only_gained(old @pupils, @pupils)
  claim every assignment in plan {
    every slip in assignment.slips_to_print() { is_recorded(@pupils, assignment.pupil_id, slip) }
  }

  for done, assignment in plan {
    slips = assignment.slips_to_print()
    for at, slip in slips {
      invariant have_only_gained(old @pupils, @pupils)

      // The slips that have been recorded so far stay recorded.
      invariant every earlier in plan[..done] {
        every other in earlier.slips_to_print() { is_recorded(@pupils, earlier.pupil_id, other) }
      }

      invariant every other in slips[..at] { is_recorded(@pupils, assignment.pupil_id, other) }

      @change(assignment.pupil_id, pupil => pupil.hand_out(slip))
    }
  }
}

spec fn have_only_gained(before: [Pupil], after: [Pupil]) -> Bool {
  after.size == before.size and every i, pupil in before {
    after[i].id == pupil.id and only_adds(pupil.history, after[i].history)
  }
}

spec fn is_recorded(pupils: [Pupil], id: Int, slip: Slip) -> Bool {
  every pupil in pupils {
    pupil.id != id or pupil.history.any(entry => is_entry_for(entry, slip))
  }
}

pub fn School.forget_unmarked(edit self, day: time.Date) {
  claim @pupils.size == old @pupils.size
  claim every i, before in old @pupils {
    @pupils[i].id == before.id
      and @pupils[i].history == before.history.filter(entry => outlasts_planning_again(entry, day))
  }

  for edit pupil in @pupils { pupil.forget_unmarked(day) }
}

// The youngest come first, as they do on the map.
pub fn School.by_age(self) -> List<Pupil> {
  claim is_permutation(result, @pupils) and have_own_ids(result)

  @pupils.sorted_by(pupil => -pupil.born)
}

// A slip, and whose it is.
pub data Handout { pupil_id: Int, name: Text, slip: Slip }

pub fn School.handouts(self) -> List<Handout> {
  claim every handout in result { @pupils.any(pupil => owns(pupil, handout)) }
  claim every handout: Handout {
    result.has(handout) or not @pupils.any(pupil => owns(pupil, handout))
  }

  @by_age().flat_map(pupil => pupil.slips()
    .map(slip => Handout { pupil_id: pupil.id, name: pupil.name, slip }))
}

pub fn School.handouts_on(self, day: time.Date) -> List<Handout> {
  // The Mark screen is given all of the day's slips, each under its own pupil's name.
  claim every handout: Handout {
    result.has(handout) == (handout.slip.day == day and @pupils.any(pupil => owns(pupil, handout)))
  }

  @handouts().filter(handout => handout.slip.day == day)
}

spec fn owns(pupil: Pupil, handout: Handout) -> Bool {
  pupil.id == handout.pupil_id
    and pupil.name == handout.name
    and pupil.history.has(:slip(handout.slip))
}

pub fn School.handout_with(self, code: Code) -> Handout? {
  @handouts().filter(handout => handout.slip.code == code).max_by(handout => handout.slip.day)
}

// For each skill that waits, that pupil's last slip of it that wasn't good. They go by skill, and
// then youngest first.
pub fn School.lessons_to_give(self) -> List<Handout> {
  claim every i in 1..result.size {
    Int(result[i - 1].slip.code.skill) <= Int(result[i].slip.code.skill)
  }

  claim every handout in result { @pupils.any(pupil => is_lesson_for(pupil, handout)) }
  claim every pupil in @pupils { lists_every_wait(result, pupil) }

  pupils = @by_age()
  var lessons = List<Handout>()
  for done, pupil in pupils {
    invariant every earlier in pupils[..done] { lists_every_wait(lessons, earlier) }

    lessons.extend(lessons_for(pupil))
  }

  lessons.sorted_by(handout => Int(handout.slip.code.skill))
}

fn lessons_for(pupil: Pupil) -> List<Handout> {
  claim every handout in result { is_lesson_for(pupil, handout) }
  claim lists_every_wait(result, pupil)

  waiting = pupil.standing().waiting()
  lessons = waiting.map(skill => Handout {
    pupil_id: pupil.id,
    name: pupil.name,
    slip: pupil.last_bad_slip(skill) else panic("a skill waits without a bad slip"),
  })

  prove every i in 0..waiting.size {
    lessons[i].pupil_id == pupil.id and lessons[i].slip.code.skill == waiting[i]
  }

  prove every skill in waiting { is_listed(lessons, pupil.id, skill) }
  lessons
}

spec fn is_lesson_for(pupil: Pupil, handout: Handout) -> Bool {
  skill = handout.slip.code.skill
  (handout.pupil_id, handout.name) == (pupil.id, pupil.name)
    and standing_after(pupil.counted()) is some(standing)
    and standing.is_waiting(skill)
    and pupil.counted().last_where(entry => falls_short(entry, skill)) == Entry.slip(handout.slip)
}

spec fn lists_every_wait(list: [Handout], pupil: Pupil) -> Bool {
  standing_after(pupil.counted()) is some(standing) and every skill: Skill {
    if standing.is_waiting(skill) { is_listed(list, pupil.id, skill) }
  }
}

spec fn is_listed(list: [Handout], id: Int, skill: Skill) -> Bool {
  list.any(handout => handout.pupil_id == id and handout.slip.code.skill == skill)
}

// A day that has slips, and how many of them are still to be marked.
pub data Pile { key day: time.Date, slips: Int = 0, unmarked: Int = 0 }

// The latest day comes first.
pub fn School.piles(self) -> List<Pile> {
  var piles = Map<time.Date, Pile>()
  for pupil in @pupils {
    for slip in pupil.slips() {
      edit pile = piles.get_or_insert(slip.day, Pile { day: slip.day })
      pile.slips += 1
      if slip.outcome == :unmarked { pile.unmarked += 1 }
    }
  }

  piles.values().sorted_by(pile => -pile.day.day_number())
}

// The day that the teacher most likely wants to mark. That is the latest unfinished one up to
// today, or else the first that was printed ahead, or else the latest of all.
pub fn day_to_mark(piles: [Pile], today: time.Date) -> time.Date? {
  unfinished = piles.first_where(pile => pile.day <= today and pile.unmarked > 0)
  (unfinished else piles.last_where(pile => pile.unmarked > 0) else try piles.first()).day
}

// The first weekday after `today`.
pub fn next_school_day(today: time.Date) -> time.Date {
  days = match today.weekday() {
    5 => 3
    6 => 2
    else => 1
  }

  today.plus_days(days) else today
}
