// A pupil and their history, which the files in pupils/ add to and change.
//
// `history` is all that's saved, and keeps every move, even one that was replaced or undone. So
// whatever depends on the moves is read through `counted`, or on the pupil's page, `timeline`.
import time
import ./codes { Code, seed_count }
import ./drills { asks_evenly }
import ./entries { Entry, Lesson, is_dated, is_evidence, is_marked }
import ./names { Name }
import ./order {
  add_by_day, are_marks_in_order, in_order, is_added, is_in_order, only_adds, size_without_last,
}
import ./progress {
  Effect, Standing, effects_of, falls_short, standing_after, standing_of, verdict,
}
import ./skills { Skill }
import ./slips { Outcome, Slip, is_toggle }

part pupils/lessons, pupils/marks, pupils/moves, proofs/pupils

pub type Year = Int where 1900 <= it <= 9999

// Keeping the year of birth lets the whole class grow older without anyone being edited.
pub data Pupil {
  key id: Int,
  name: Name,
  born: Year,
  history: List<Entry>,
  // A random number, since every class uses the same ids. Earlier versions saved none.
  tag: Int? = none,
}

// Tells a pupil from every other, in this class or any that replaces it, whatever they're called.
// It's for what has to outlast a change of name: a tick, or a warning about unsaved typing. A
// dialog is about the pupil as they were shown, so `School.remove` and `ChangeDialog` go by that
// instead.
pub data Identity { id: Int, tag: Int? }

pub fn Pupil.identity(self) -> Identity { Identity { id: @id, tag: @tag } }

pub fn Pupil.standing(self) -> Standing { standing_of(@counted()) }

// The marked slips, the lessons and the moves that count, in the order that they do.
pub fn Pupil.counted(self) -> List<Entry> {
  claim is_permutation(result.filter(is_dated), @history.filter(is_evidence).filter(is_dated))
  claim if is_in_order(@history) { is_in_order(result) }
  claim result.all(entry => entry is not :moved_back(_, _))

  with_moves_settled(without_blanks(@history))
}

pub proof fn blanks_never_bear_on_what_counts(a: Pupil, b: Pupil) {
  require a.history.filter(is_evidence) == b.history.filter(is_evidence)
  claim a.counted() == b.counted()
}

// Absent and unmarked slips are struck out first, so that they can't bear on which moves count.
fn without_blanks(history: [Entry]) -> List<Entry> {
  claim result == history.filter(is_evidence)

  history.filter(entry => entry is not :slip(_) or is_marked(entry))
}

// A class that an earlier version saved can have unmarked slips out of order, and they have to be
// put in order before they're marked. This changes no other history.
pub fn Pupil.sorted(self) -> Pupil {
  claim if is_in_order(@history) { result == self }
  claim (result.id, result.name, result.born) == (@id, @name, @born)
  claim is_permutation(result.history, @history)
  claim if are_marks_in_order(@history) { is_in_order(result.history) }

  Pupil { ..self, history: in_order(@history) }
}

pub fn Pupil.effect_of(self, slip: Slip) -> Effect {
  counted = @counted()
  effects_of(counted)[counted.find(:slip(slip)) else return :stayed]
}

// A slip with what it did, or a lesson with its position in the history, for taking it back.
pub type Listed = slip(Slip, Effect) | lesson(Lesson, position: Size)

// Every slip and lesson, in the order that they count. Blank slips have to be settled with the rest
// to find their places, which is why this isn't made from `counted`.
pub fn Pupil.timeline(self) -> List<Listed> {
  claim result.size == @history.filter(is_dated).size
  claim every listed in result {
    if listed is :lesson(lesson, at) { at < @history.size and @history[at] == :lesson(lesson) }
  }

  settled = with_moves_settled(@history)
  effects = effects_of(settled)
  var unlisted = lesson_positions(@history), timeline = List<Listed>()
  for i, entry in settled {
    invariant timeline.size == settled[..i].filter(is_dated).size

    match entry {
      :slip(slip) => timeline.push(:slip(slip, effects[i]))
      :lesson(lesson) => {
        // Lessons that are alike never pass each other, so this is the first such one that's left.
        first = unlisted.find_where(at => @history[at] == entry) else panic("a lesson is lost")
        timeline.push(:lesson(lesson, unlisted.remove(first)))
      }
      :placed(_) | :moved_back(_, _) => {}
    }
  }

  timeline
}

fn lesson_positions(history: [Entry]) -> List<Size> {
  var positions = List<Size>()
  for at, entry in history {
    if entry is :lesson(_) { positions.push(at) }
  }

  positions
}
