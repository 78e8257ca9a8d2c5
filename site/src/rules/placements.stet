// Which moves by hand count. A history keeps them all, and this is worked out from its marks each
// time, so a late mark can bring back a move that had been replaced or undone.
import ./entries { Entry, is_dated, is_marked }
import ./order { add_by_day, is_in_order, size_without_last }
import ./progress { standing_after, standing_of }
import ./skills { Skill }

// The history as it counts. A move is left out if there's no marked slip between it and the next.
// So is that one, if it leads back to where the pupil stood and has no wait to end.
pub fn as_counted(history: [Entry]) -> List<Entry> {
  claim is_permutation(result.filter(is_dated), history.filter(is_dated))
  claim if is_in_order(history) { is_in_order(result) }

  // Whether a new move counts or undoes others, it leaves the pupil at its skill.
  claim if history.last() is some(:placed(skill)) { stands_at(result, skill) }

  at = history.find_last_where(entry => entry.is_move()) else return history
  skill = history[at].moves_to() else panic("not a move")
  undone = first_undone(history[..at], history[at])
  from = undone else open_moves(history[..at]).last() else at
  before = joined(as_counted(history[..from]), history[from..at])
  since = history[at + 1..]
  prove history == history[..from] + history[from..at] + [history[at]] + since
  prove is_permutation(before.filter(is_dated) + since.filter(is_dated), history.filter(is_dated))
  prove if is_in_order(history) { is_in_order(history[..from]) and is_in_order(since) } by {
    if is_in_order(history) {
      order.a_part_is_in_order(history, 0, from)
      order.a_part_is_in_order(history, at + 1, history.size)
    }
  }

  prove if history.last() is some(move) and move.is_move() { at == history.size - 1 }
  if from < at {
    standing = standing_of(before)
    if standing.waiting().is_empty() and (undone is not none or standing.next_skill() == skill) {
      return joined(before, since)
    }
  }

  after_move(before, skill, since)
}

fn after_move(before: [Entry], skill: Skill, since: [Entry]) -> List<Entry> {
  claim result.filter(is_dated) == before.filter(is_dated) + since.filter(is_dated)
  claim if is_in_order(before) and is_in_order(since) { is_in_order(result) }
  claim if since.is_empty() { stands_at(result, skill) }

  proof if is_in_order(before) and is_in_order(since) {
    order.a_move_joins_ordered_parts(before, :placed(skill), since)
  }

  before + [Entry.placed(skill)] + since
}

// The entry that moves a pupil to the skill. If it leads straight back, it says how many moves it
// undoes, since late marks can change where the pupil stood before them.
pub fn move_for(history: [Entry], skill: Skill) -> Entry {
  claim result.moves_to() == skill
  claim if result is :moved_back(_, _) and as_counted(history + [result]) returns counted {
    stands_at(counted, skill)
  }

  for i, from in open_moves(history) {
    back = Entry.moved_back(skill, i + 1)
    counted = as_counted(history + [back])

    // A move that has a wait to end is counted, wherever it leads.
    is_undoing = moves_in(counted) == moves_in(as_counted(history[..from]))
    if is_undoing and is_at(counted, skill) { return back }
  }

  :placed(skill)
}

fn moves_in(history: [Entry]) -> Size { history.count(entry => entry.is_move()) }

// Whether a move to the skill would have nothing to do.
pub fn is_at(counted: [Entry], skill: Skill) -> Bool {
  claim result == stands_at(counted, skill)

  standing = standing_of(counted)
  standing.next_skill() == skill and standing.waiting().is_empty()
}

pub spec fn stands_at(counted: [Entry], skill: Skill) -> Bool {
  if standing_after(counted) is some(standing) {
    standing.next_skill() == skill and every other: Skill { not standing.is_waiting(other) }
  }
}

// Where the moves begin that a move back undid. It's none if a slip has since been marked among
// them.
fn first_undone(history: [Entry], move: Entry) -> Size? {
  claim if result is some(from) { from < history.size }

  :moved_back(_, moves) = move else return none
  open_moves(history).get(moves - 1)
}

// The positions of the moves that no marked slip has come after, with the latest first.
fn open_moves(history: [Entry]) -> List<Size> {
  claim result.all(at => at < history.size)

  var open = List<Size>()
  for at in reverse size_without_last(history, entry => not is_marked(entry))..history.size {
    if history[at].is_move() { open.push(at) }
  }

  open
}

// Adds the rest without its moves. With none between them, slips and lessons count by their days.
fn joined(take counted: List<Entry>, rest: [Entry]) -> List<Entry> {
  claim is_permutation(
    result.filter(is_dated),
    (old counted).filter(is_dated) + rest.filter(is_dated),
  )
  claim if is_in_order(old counted) { is_in_order(result) }
  claim if rest.is_empty() { result == old counted }

  for done, entry in rest {
    invariant is_permutation(
      counted.filter(is_dated),
      (old counted).filter(is_dated) + rest[..done].filter(is_dated),
    )

    spec before = counted
    if not entry.is_move() {
      add_by_day(edit counted, entry)
      prove is_permutation(counted, before + [entry])
      proof permutation_filter(counted, before + [entry], is_dated)
    }

    prove rest[..done + 1] == rest[..done] + [entry]
  }

  counted
}
