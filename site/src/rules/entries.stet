// What a pupil's history is made of: their slips, their lessons, and the teacher's moves.
import time
import ./skills { Skill }
import ./slips { Slip }

// `placed` is a move: the teacher's decision to start a pupil at a skill. So is `moved_back`, but
// when it was made, it undid that many moves before it. Both names are saved.
pub type Entry = placed(Skill) | moved_back(skill: Skill, moves: Size) | slip(Slip) | lesson(Lesson)

pub fn Entry.is_move(self) -> Bool { self is :placed(_) | :moved_back(_, _) }

pub fn Entry.moves_to(self) -> Skill? {
  if self is :placed(skill) | :moved_back(skill, _) { skill } else { none }
}

// `day` is the one that the lesson counts on, which may be later than the one that it was given on.
pub data Lesson { day: time.Date, skill: Skill }

pub fn is_marked(entry: Entry) -> Bool { entry is :slip(slip) and slip.outcome is :marked(_) }

pub spec fn is_dated(entry: Entry) -> Bool { entry is :slip(_) | :lesson(_) }

// It's anything but a blank, which is a slip that's absent or unmarked.
pub spec fn is_evidence(entry: Entry) -> Bool {
  match entry {
    :placed(_) | :moved_back(_, _) | :lesson(_) => true
    :slip(slip) => slip.outcome != :absent and slip.outcome != :unmarked
  }
}
