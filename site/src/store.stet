// The class and the teacher's settings, which are saved in the browser. Other files can read them,
// and can change them only by calling the functions here.
import json { Json }
import locale
import storage
import time
import ./rules/entries { Lesson }
import ./rules/example { example_school }
import ./rules/names { Name }
import ./rules/plan { Assignment }
import ./rules/pupils { Year }
import ./rules/school { Handout, School }
import ./rules/sheets { Paper }
import ./rules/skills { Skill }
import ./rules/slips { Outcome }

// `:unsent` keeps the latest change even if the laptop's battery dies just after it.
live saved = storage.slot("school", School(), area: :unsent, shows_notice: false)

pub live school = @saved.value
pub live piles = @school.piles()
pub live has_save_failed = @saved.has_failed
pub live is_unreadable = @saved.is_unreadable

pub var today = date_now()

fn date_now() -> time.Date { locale.local_date(Clock.now()) else time.date(Clock.now()) }

// The laptop may be left open overnight.
task follow_the_date {
  loop {
    await sleep(1m)
    @today = date_now()
  }
}

fn new_tag() -> Int { Random.below(1_000_000_000_000) }

pub fn enroll(name: Name, born: Year, start: Skill) {
  tag = new_tag()
  _ = @saved.change(school => school.enroll(name, born, start, tag: tag))
}

pub fn describe(id: Int, name: Name, born: Year) {
  @saved.change(school => school.change(id, pupil => (pupil.name, pupil.born) = (copy name, born)))
}

pub fn move_to(id: Int, skill: Skill) {
  day = @today
  @saved.change(school => school.change(id, pupil => pupil.move_to(skill, day)))
}

pub fn teach(id: Int, skill: Skill) {
  day = @today
  @saved.change(school => school.change(id, pupil => pupil.teach(skill, day)))
}

pub fn take_back_lesson(id: Int, position: Size, lesson: Lesson) {
  @saved.change(school => school.change(id, pupil => pupil.take_back_lesson(position, lesson)))
}

pub fn remove(id: Int, name: Str) { @saved.change(school => school.remove(id, name)) }

// Records the slips that are about to be printed.
pub fn hand_out(plan: [Assignment]) { @saved.change(school => school.hand_out(plan)) }

pub fn forget_unmarked(day: time.Date) { @saved.change(school => school.forget_unmarked(day)) }

pub fn mark(handout: Handout, outcome: Outcome) {
  @saved.change(school => school.mark(handout, outcome))
}

pub fn toggle_miss(handout: Handout, number: Int) {
  @saved.change(school => school.toggle_miss(handout, number))
}

pub fn restore(take school: School) {
  school.tag_the_untagged(new_tag())
  @saved.set(school)
}

// These two look at the latest class, in case another tab has started a real one meanwhile.
pub fn start_example() {
  var example = example_school(@today)
  example.tag_the_untagged(new_tag())
  @saved.change(school => if school.pupils.is_empty() { school = copy example })
}

pub fn clear_example() {
  @saved.change(school => if school.is_example { school = School() })
}

pub data Settings { paper: Paper = :a4, has_keys: Bool = true, has_checks: Bool = true }
Settings is Json

live saved_settings = storage.slot("settings", Settings {})
pub live settings = @saved_settings.value

pub fn choose_paper(paper: Paper) { @saved_settings.change(it => it.paper = paper) }
pub fn print_keys(is_on: Bool) { @saved_settings.change(it => it.has_keys = is_on) }
pub fn offer_checks(is_on: Bool) { @saved_settings.change(it => it.has_checks = is_on) }
