// Which moves by hand count. A history keeps them all, and this is worked out from its marks each
// time, so a late mark can bring back a move that had been replaced or undone.
import ./order { add_by_day, is_marked, size_without_last }
import ./progress { Entry, standing_of }
import ./skills { Skill }

// The history as it counts. A move is left out if there's no marked slip between it and the next.
// So is that one, if it leads back to where the pupil stood and has no wait to end.
pub fn as_counted(history: [Entry]) -> List<Entry> {
  at = history.find_last_where(entry => entry is :placed(_)) else return history
  :placed(skill) = history[at] else panic("not a move")
  first = first_open_move(history[..at]) else at
  before = joined(as_counted(history[..first]), history[first..at])
  if first < at and is_at(before, skill) { return joined(before, history[at..]) }
  before + history[at..]
}

// The first of the moves that no marked slip has come after.
fn first_open_move(history: [Entry]) -> Size? {
  from = size_without_last(history, entry => not is_marked(entry))
  from + try history[from..].find_where(entry => entry is :placed(_))
}

// Adds the rest without its moves. With none between them, slips and lessons count by their days.
fn joined(take counted: List<Entry>, rest: [Entry]) -> List<Entry> {
  for entry in rest {
    if entry is not :placed(_) { add_by_day(edit counted, entry) }
  }

  counted
}

// Whether a move to the skill would have nothing to do.
pub fn is_at(counted: [Entry], skill: Skill) -> Bool {
  standing = standing_of(counted)
  standing.next_skill() == skill and standing.waiting().is_empty()
}
