// Where a pupil stands on the map, which is never saved. It's worked out from their
// history each time, so a mark that's late or corrected has the same effect as one made on time.
import ./entries { Entry, is_evidence }
import ./skills { Skill, skill_count }

part proofs/progress

// A slip's trouble is added up until a good one clears it.
pub table Verdict | trouble: Int {
  good            | 0
  shaky           | 1
  hard            | 2
}

// So it takes three shaky slips in a row to step back, or two if either was hard.
const trouble_to_step_back = 3

pub fn verdict(misses: Size, questions: Size) -> Verdict {
  // A good slip has at least four in five right, and a hard one has no more right than wrong.
  spec right = questions - misses
  claim (result == :good) == (5 * right >= 4 * questions)
  claim (result == :hard) == (misses > 0 and right <= misses)

  if misses * 5 <= questions { :good } else if misses * 2 < questions { :shaky } else { :hard }
}

// A skill is `assumed` if the pupil was started beyond it, but hasn't shown it on paper.
pub type Level = to_learn | assumed | mastered

pub type LastSlip = fresh_start | good | bad

// What has come of persistent misses on a skill, since their count last restarted.
pub type Setback = clear | stepped_back | waiting

pub data Record {
  level: Level = :to_learn,
  last_slip: LastSlip = :fresh_start,
  trouble: Size = 0,
  setback: Setback = :clear,
  // The skill that the pupil stepped back from, until this one has been mastered again.
  needed_for: Skill? = none,
  // How many marked slips the pupil had when this skill was last shown to be mastered.
  last_shown: Size = 0,
  has_been_tried: Bool = false,
}

pub fn Record.is_known(self) -> Bool { @level != :to_learn }

// A bad slip outlasts a fresh start, so that it still takes two good ones to master the skill.
fn Record.afresh(self, level: Level, needed_for: Skill? = none) -> Record {
  Record { level, needed_for, last_slip: if @last_slip == :bad { :bad } else { :fresh_start } }
}

pub type Standing { records: [Record; skill_count] = [Record {}; skill_count], marked: Size = 0 }
  // Counting never waits, so there's always a slip to give. Nor does a skill that's known.
  claim @records[Int(Skill.counting)].setback == :clear
  claim every record in @records { record.setback == :clear or record.level == :to_learn }

pub fn Standing.record(self, skill: Skill) -> Record { @records[Int(skill)] }
pub fn Standing.knows(self, skill: Skill) -> Bool { @record(skill).is_known() }
pub fn Standing.has_mastered(self, skill: Skill) -> Bool { @record(skill).level == :mastered }
pub fn Standing.is_waiting(self, skill: Skill) -> Bool { @record(skill).setback == :waiting }

// The skills that wait for a lesson, in the map's order.
pub fn Standing.waiting(self) -> List<Skill> {
  claim every skill: Skill { result.has(skill) == @is_waiting(skill) }

  Skill.all.filter(skill => @is_waiting(skill))
}

pub fn Standing.is_held(self, skill: Skill) -> Bool {
  Skill.all.any(other => @is_waiting(other) and (other == skill or skill.builds_on(other)))
}

// The skill of the pupil's next slip. Of those that aren't held, it's the first that they don't
// know, or if there's none, the one that they've gone longest without showing.
pub fn Standing.next_skill(self) -> Skill {
  claim not @is_held(result)
  claim every earlier in result.prerequisites() { @knows(earlier) }
  claim every skill: Skill {
    @knows(skill) or @is_held(skill) or (Int(result) <= Int(skill) and not @knows(result))
  }

  claim if @knows(result) {
    every skill: Skill {
      @is_held(skill)
        or (@record(result).last_shown, Int(result)) <= (@record(skill).last_shown, Int(skill))
    }
  }

  prove every skill: Skill { holds_pass_on(self, skill) } by { held_skills(self, skill) }
  prove not @is_held(:counting)
  if Skill.all.first_where(skill => not @knows(skill) and not @is_held(skill)) is some(skill) {
    return skill
  }

  Skill.all.min_by(skill => (@is_held(skill), @record(skill).last_shown)) else panic("no skills")
}

fn Standing.weakest(self, skills: [Skill]) -> Skill? {
  skills.min_by(skill => if @knows(skill) { @record(skill).last_shown } else { -1 })
}

pub fn standing_of(history: [Entry]) -> Standing {
  // Absences and unmarked slips count for nothing, wherever they come in the history.
  claim replayed(history.filter(is_evidence)) == result

  // A pupil who has been moved to a skill, and has no marks since, gets that skill next, and
  // nothing waits.
  claim follows_last_move(history, result)

  // Every marked slip counts, once.
  claim result.marked == history.count(is_marked)

  // Nothing is mastered without a marked slip of that very skill, with four in five right.
  claim every skill: Skill {
    if result.has_mastered(skill) { history.any(entry => shows(entry, skill)) }
  }

  // No skill waits without four marked slips of that very skill that weren't good.
  claim every skill: Skill {
    if result.is_waiting(skill) { history.count(entry => falls_short(entry, skill)) >= 4 }
  }

  var standing = Standing {}
  for at, entry in history {
    invariant identical(some(standing), replayed(history[..at].filter(is_evidence)))
    invariant follows_last_move(history[..at], standing)
    invariant standing.marked == history[..at].count(is_marked)
    invariant every skill: Skill {
      history[..at].count(it => falls_short(it, skill)) >= fewest_bad_slips(standing.record(skill))
    }

    spec before = standing
    standing = standing.after(entry)
    proof last_move_goes_on(history, at, before, standing)
  }

  standing
}

// It takes this many bad slips to come to this record.
spec fn fewest_bad_slips(record: Record) -> Int {
  match record.setback {
    :clear => min(record.trouble, 1)
    :stepped_back => 2 + min(record.trouble, 1)
    :waiting => 4
  }
}

spec fn follows_last_move(history: [Entry], standing: Standing) -> Bool {
  every i in 0..history.size {
    if history[i] is :placed(skill) {
      is_just_moved(standing, skill)
        or any later in i + 1..history.size { is_evidence(history[later]) }
    }
  }
}

pub spec fn is_just_moved(standing: Standing, skill: Skill) -> Bool {
  standing.next_skill() == skill and every other: Skill { standing.record(other).setback == :clear }
}

pub spec fn standing_after(history: [Entry]) -> Standing? { replayed(history.filter(is_evidence)) }

pub spec fn leads_to_mastery(history: [Entry], skill: Skill) -> Bool {
  replayed(history.filter(is_evidence)) is some(standing) and standing.has_mastered(skill)
}

spec fn is_marked(entry: Entry) -> Bool { entry is :slip(slip) and slip.outcome is :marked(_) }

spec fn shows(entry: Entry, skill: Skill) -> Bool {
  entry is :slip(slip)
    and slip.code.skill == skill
    and slip.outcome is :marked(missed)
    and 5 * (skill.questions - missed.size) >= 4 * skill.questions
}

pub spec fn falls_short(entry: Entry, skill: Skill) -> Bool {
  entry is :slip(slip)
    and slip.code.skill == skill
    and slip.outcome is :marked(missed)
    and 5 * (skill.questions - missed.size) < 4 * skill.questions
}

spec fn replayed(entries: [Entry]) -> Standing? {
  last = entries.last() else return Standing {}
  after_if_it_returns(try replayed(entries[..entries.size - 1]), last)
}

// To a proof this is none if a count overflows, so nothing has to be assumed about that.
fn after_if_it_returns(standing: Standing, entry: Entry) -> Standing? { standing.after(entry) }

fn Standing.after(take self, entry: Entry) -> Standing {
  claim if not is_evidence(entry) { identical(result, old self) }

  // A history as it counts has no `:moved_back`, but one that came here would be like any move.
  claim if entry is :placed(skill) | :moved_back(skill, _) { is_just_moved(result, skill) }

  claim result.marked == old @marked + if is_marked(entry) { 1 } else { 0 }

  // A marked slip is judged by its own misses, and is put down to its own skill.
  claim if entry is :slip(slip) and slip.outcome is :marked(missed) {
    identical(
      result,
      (old self).after_verdict(slip.code.skill, verdict(missed.size, slip.code.skill.questions)),
    )
  }

  claim every skill: Skill {
    if result.has_mastered(skill) { (old self).has_mastered(skill) or shows(entry, skill) }
  }

  // Only a marked slip of that very skill ever counts against a pupil.
  claim every skill: Skill {
    result.record(skill).trouble <= (old self).record(skill).trouble or falls_short(entry, skill)
  }

  // A bad slip is remembered until a good one of that skill.
  claim every skill: Skill {
    (result.record(skill).last_slip == :bad)
      == (falls_short(entry, skill)
        or ((old self).record(skill).last_slip == :bad and not shows(entry, skill)))
  }

  claim every skill: Skill {
    fewest_bad_slips(result.record(skill))
      <= fewest_bad_slips((old self).record(skill)) + if falls_short(entry, skill) { 1 } else { 0 }
  }

  // Only a marked slip of that very skill begins a wait.
  claim every skill: Skill {
    if result.is_waiting(skill) { (old self).is_waiting(skill) or falls_short(entry, skill) }
  }

  // A lesson starts its skill afresh if that waits, and changes no other record.
  claim if entry is :lesson(lesson) {
    every skill: Skill {
      if skill == lesson.skill and (old self).is_waiting(skill) {
        is_afresh(result.record(skill))
      } else {
        result.record(skill) == (old self).record(skill)
      }
    }
  }

  match entry {
    :placed(skill) | :moved_back(skill, _) => @start_at(skill)
    :slip(slip) => if slip.outcome is :marked(missed) {
      skill = slip.code.skill
      return @after_verdict(skill, verdict(missed.size, skill.questions))
    }
    :lesson(lesson) => if @is_waiting(lesson.skill) {
      @records[Int(lesson.skill)] = @record(lesson.skill).afresh(:to_learn)
    }
  }

  self
}

// It takes two good slips from here to master the skill, and two runs of misses to make it wait.
spec fn is_afresh(record: Record) -> Bool {
  record.level == :to_learn
    and record.last_slip != :good
    and record.trouble == 0
    and record.setback == :clear
}

fn Standing.start_at(edit self, start: Skill) {
  claim is_just_moved(self, start)
  claim every skill: Skill {
    @has_mastered(skill) == (skill != start and (old self).has_mastered(skill))
  }

  claim every skill: Skill { @record(skill).trouble <= (old self).record(skill).trouble }

  for at, edit record in @records {
    if record.level != :mastered or at == Int(start) {
      record = record.afresh(if at < Int(start) { :assumed } else { :to_learn })
    }
  }

  prove every skill: Skill { @record(skill).setback == :clear }
  prove every skill: Skill { not @is_held(skill) }
  prove every skill: Skill { Int(skill) >= Int(start) or @knows(skill) }
  prove not @knows(start)
}

fn Standing.after_verdict(take self, skill: Skill, verdict: Verdict) -> Standing {
  spec before = (old self).record(skill)
  spec persists = verdict != :good and before.trouble + verdict.trouble >= 3

  // The record remembers the run that this slip is part of. Only stepping back ends a bad one
  // early.
  claim result.record(skill).last_slip == if verdict == :good { :good } else { :bad }
  claim if not persists {
    result.record(skill).trouble
      == if verdict == :good { 0 } else { before.trouble + verdict.trouble }
  }

  // Two good slips in a row master a skill. One is enough just when the skill was already known,
  // and the slip before didn't go badly.
  claim if before.level != :mastered {
    result.has_mastered(skill)
      == (verdict == :good
        and (before.last_slip == :good or (before.level == :assumed and before.last_slip != :bad)))
  }

  claim if before.level == :mastered { result.has_mastered(skill) == not persists }

  // The first time that misses persist, a prerequisite is reopened. The next slip is for something
  // earlier, unless this one was printed ahead for a skill that's now held.
  claim if persists and skill != :counting and before.setback == :clear {
    (result.is_held(skill) or Int(result.next_skill()) < Int(skill))
      and skill.prerequisites().any(earlier => not result.knows(earlier))
  }

  claim if persists { not result.knows(skill) }

  // The second time, the skill waits. Only mastering it restarts the count, or ends the wait.
  claim result.record(skill).setback
    == if skill == :counting or result.has_mastered(skill) {
      :clear
    } else if not persists {
      before.setback
    } else if before.setback == :clear {
      :stepped_back
    } else {
      :waiting
    }

  claim every other: Skill {
    other == skill or result.record(other).setback == (old self).record(other).setback
  }

  // Until then, they stay where they are.
  claim if verdict != :good and not persists { result.next_skill() == (old self).next_skill() }

  // The only other skill that a slip can touch is the prerequisite that's gone longest unshown,
  // and none is reopened while another is still open, or the second time that misses persist.
  claim every other: Skill {
    if other != skill and result.record(other) != (old self).record(other) {
      persists
        and before.setback == :clear
        and skill.prerequisites().has(other)
        and not result.knows(other)
        and skill.prerequisites().all(
          it => (old self).knows(it)
            and (old self).record(other).last_shown <= (old self).record(it).last_shown
        )
    }
  }

  claim skill.prerequisites().count(it => result.record(it) != (old self).record(it)) <= 1

  claim every other: Skill {
    other == skill or result.record(other).trouble <= (old self).record(other).trouble
  }

  // A bad slip never gains a pupil a skill.
  claim if verdict != :good {
    every other: Skill { (old self).knows(other) or not result.knows(other) }
  }

  // Neither a good slip nor a single bad day ever costs a pupil a skill.
  claim if verdict == :good or before.trouble == 0 {
    every other: Skill { result.knows(other) or not (old self).knows(other) }
  }

  @marked += 1
  edit record = @records[Int(skill)]
  record.has_been_tried = true
  if verdict == :good {
    if record.last_slip == :good or (record.is_known() and record.last_slip != :bad) {
      (record.level, record.last_shown) = (:mastered, @marked)
      (record.needed_for, record.setback) = (none, :clear)
    }

    (record.last_slip, record.trouble) = (:good, 0)
  } else {
    record.last_slip = :bad
    record.trouble += verdict.trouble
    if record.trouble >= trouble_to_step_back {
      if record.setback == :clear {
        @step_back_from(skill)
      } else {
        (record.setback, record.trouble) = (:waiting, 0)
      }
    }
  }

  proof if verdict != :good and not persists { same_next_skill(old self, self) }

  self
}

// Reopens a skill and the weakest of its prerequisites. Counting has none, so its trouble stays,
// and it never comes to wait.
fn Standing.step_back_from(edit self, skill: Skill) {
  @records[Int(skill)].level = :to_learn
  earlier = @weakest(skill.prerequisites()) else return
  @records[Int(skill)].trouble = 0
  @records[Int(skill)].setback = :stepped_back
  if @knows(earlier) {
    @records[Int(earlier)] = @record(earlier).afresh(:to_learn, needed_for: skill)
  }
}

// Why a pupil's next slip is for the skill that it is.
pub type Reason =
  | starting
  | trying_again
  | nearly_there
  | struggling
  | stepped_back(from: Skill)
  | stuck
  | reviewing

pub fn Standing.reason(self) -> Reason { @reason_for(@next_skill()) }

pub fn Standing.reason_for(self, skill: Skill) -> Reason {
  record = @record(skill)
  if record.trouble >= trouble_to_step_back { return :stuck }
  if record.trouble > 0 { return :struggling }
  if record.is_known() { return :reviewing }
  if record.last_slip == :good { return :nearly_there }
  if record.needed_for is some(later) { return :stepped_back(later) }
  if record.has_been_tried { :trying_again } else { :starting }
}

// What one entry of a history did to a pupil's place on the map.
pub type Effect = stayed | mastered | stepped_back(to: Skill) | began_waiting

// Returns an effect for each entry.
pub fn effects_of(history: [Entry]) -> List<Effect> {
  var standing = Standing {}, effects = List<Effect>()
  for entry in history {
    before = copy standing
    standing = standing.after(entry)
    effects.push(
      if entry is :slip(slip) { effect_between(before, standing, slip.code.skill) } else { :stayed }
    )
  }

  effects
}

fn effect_between(before: Standing, after: Standing, skill: Skill) -> Effect {
  if after.has_mastered(skill) and not before.has_mastered(skill) { return :mastered }
  if after.is_waiting(skill) and not before.is_waiting(skill) { return :began_waiting }
  reopened = skill.prerequisites().first_where(it => before.knows(it) and not after.knows(it))
  if reopened is some(earlier) { :stepped_back(earlier) } else { :stayed }
}
