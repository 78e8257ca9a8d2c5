// Which moves by hand count. A history keeps them all, and this is worked out from its marks each
// time, so a late mark can bring back a move that had been replaced or undone.
import ./order { add_by_day, is_marked, size_without_last }
import ./progress { Entry, standing_of }
import ./skills { Skill }

// The history as it counts. A move is left out if there's no marked slip between it and the next.
// So is that one, if it leads back to where the pupil stood and has no wait to end.
pub fn as_counted(history: [Entry]) -> List<Entry> {
  at = history.find_last_where(entry => entry.is_move()) else return history
  skill = history[at].moves_to() else panic("not a move")
  open = open_moves(history[..at])
  undone = if history[at] is :moved_back(_, moves) and moves > 0 {
    open.get(moves - 1)
  } else {
    none
  }

  before = without_moves_from(history[..at], undone else open.last() else at)
  if not open.is_empty() {
    standing = standing_of(before)
    if standing.waiting().is_empty() and (undone is not none or standing.next_skill() == skill) {
      return joined(before, history[at + 1..])
    }
  }

  before + [Entry.placed(skill)] + history[at + 1..]
}

// The entry that moves a pupil to the skill. If it leads straight back, it says how many moves it
// undoes, since late marks can change where the pupil stood before them.
pub fn move_to(history: [Entry], skill: Skill) -> Entry {
  back = open_moves(history).find_where(from => is_at(without_moves_from(history, from), skill))
  if back is some(i) { :moved_back(skill, i + 1) } else { :placed(skill) }
}

// Whether a move to the skill would have nothing to do.
pub fn is_at(counted: [Entry], skill: Skill) -> Bool {
  standing = standing_of(counted)
  standing.next_skill() == skill and standing.waiting().is_empty()
}

// The positions of the moves that no marked slip has come after, with the latest first.
fn open_moves(history: [Entry]) -> List<Size> {
  var open = List<Size>()
  for at in reverse size_without_last(history, entry => not is_marked(entry))..history.size {
    if history[at].is_move() { open.push(at) }
  }

  open
}

fn without_moves_from(history: [Entry], from: Size) -> List<Entry> {
  joined(as_counted(history[..from]), history[from..])
}

// Adds the rest without its moves. With none between them, slips and lessons count by their days.
fn joined(take counted: List<Entry>, rest: [Entry]) -> List<Entry> {
  for entry in rest {
    if not entry.is_move() { add_by_day(edit counted, entry) }
  }

  counted
}
