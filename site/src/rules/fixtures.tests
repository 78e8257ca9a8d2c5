// Short ways to write a pupil and their history in a test.
import time
import ./codes { Code }
import ./entries { Entry, Lesson }
import ./pupils { Pupil }
import ./skills { Skill }
import ./slips { Outcome, Slip }

pub const monday = time.Date { year: 2027, month: 3, day: 1 }

pub fn march(day: Int) -> time.Date { monday.with_day(day) }

pub fn ana() -> Pupil {
  Pupil { id: 1, name: "Ana", born: 2019, history: [:placed(:carrying)] }
}

pub fn slip(skill: Skill, outcome: Outcome) -> Entry {
  :slip(Slip { day: monday, code: Code { skill, seed: 0 }, outcome })
}

pub fn good(skill: Skill) -> Entry { slip(skill, :marked([1])) }

pub fn shaky(skill: Skill) -> Entry {
  slip(skill, :marked(if skill.questions < 12 { [1, 2] } else { [1, 2, 3] }))
}

pub fn hard(skill: Skill) -> Entry { slip(skill, :marked([1, 2, 3, 4, 5, 6])) }

pub fn lesson(skill: Skill) -> Entry { :lesson(Lesson { day: monday, skill }) }

// A pupil who starts at the skill, and fails it until it waits.
pub fn waiting_at(skill: Skill) -> List<Entry> {
  [Entry.placed(skill)] + List.filled(4, hard(skill))
}

pub type Marks = perfect | all_missed | away | cleared

pub fn outcome_of(marks: Marks) -> Outcome {
  match marks {
    :perfect => :marked([])
    :all_missed => :marked([1, 2, 3, 4, 5, 6])
    :away => :absent
    :cleared => :unmarked
  }
}

// With four days and three skills, generated steps often meet on the same slip.
pub type Day = Int where 1 <= it <= 4
pub type Early = Int where 0 <= it <= 2
