// Keeps a history in the order in which it counts. That's by day between one move and the next, and
// by printing within a day.
import ./progress { Entry, is_evidence }
import ./slips { Slip }

part proofs/order

pub spec fn is_in_order(history: [Entry]) -> Bool {
  every later in 0..history.size {
    every earlier in 0..later { is_pair_in_order(history, earlier, later) }
  }
}

spec fn is_pair_in_order(history: [Entry], earlier: Int, later: Int) -> Bool {
  require 0 <= earlier < later < history.size

  not is_for_later_day(history[earlier], history[later]) or has_move(history, earlier, later)
}

spec fn is_for_later_day(entry: Entry, other: Entry) -> Bool {
  entry is :slip(a) and other is :slip(b) and a.day > b.day
}

spec fn has_move(history: [Entry], from: Int, to: Int) -> Bool {
  require 0 <= from and to <= history.size

  any between in from..to { history[between] is :placed(_) }
}

pub spec fn are_marks_in_order(history: [Entry]) -> Bool {
  every later in 0..history.size {
    every earlier in 0..later {
      if is_marked(history[earlier]) and is_marked(history[later]) {
        is_pair_in_order(history, earlier, later)
      }
    }
  }
}

pub fn add_slip(edit history: List<Entry>, slip: Slip) {
  claim is_added(old history, history, slip)
  claim if is_in_order(old history) { is_in_order(history) }

  at = size_without_last(history, entry => entry is :slip(other) and other.day > slip.day)
  history.insert(at, :slip(slip))
}

// The slip is all that's new, and it comes after every move and every slip of its day or before.
pub spec fn is_added(before: [Entry], after: [Entry], slip: Slip) -> Bool {
  any at in 0..=before.size {
    after == before[..at] + [:slip(slip)] + before[at..]
      and before[at..].all(entry => entry is :slip(other) and other.day > slip.day)
  }
}

// All that was there still is, in the same order.
pub spec fn only_adds(before: [Entry], after: [Entry]) -> Bool {
  after.filter(entry => before.has(entry)) == before
}

// Marked slips never change places with each other, so a pupil whose marks were saved in the order
// of printing stays where they stand.
pub fn in_order(history: [Entry]) -> List<Entry> {
  claim is_permutation(result, history)
  claim result.filter(is_evidence) == history.filter(is_evidence)
  claim if are_marks_in_order(history) { is_in_order(result) }
  claim if is_in_order(history) { result == history }

  var sorted = List<Entry>()
  for done, entry in history {
    invariant is_permutation(sorted, history[..done]) and sorted.size == done
    invariant sorted.filter(is_evidence) == history[..done].filter(is_evidence)
    invariant if is_in_order(history) { sorted == history[..done] }

    // If the marks are in order, no marked slip ever has to pass another.
    invariant if are_marks_in_order(history) { is_in_order(sorted) }
    invariant if are_marks_in_order(history) { can_follow(sorted, history, done) }

    at = size_without_last(sorted, other => overtakes(entry, other))
    spec before = sorted
    sorted.insert(at, entry)
    proof overtaking_keeps_the_evidence(before, at, entry)
    proof if are_marks_in_order(history) { sorting_goes_on(before, sorted, at, history, done) }
    prove history[..done + 1] == history[..done] + [entry]
  }

  sorted
}

fn overtakes(entry: Entry, other: Entry) -> Bool {
  entry is :slip(slip)
    and other is :slip(ahead)
    and slip.day < ahead.day
    and not (is_marked(entry) and is_marked(other))
}

fn is_marked(entry: Entry) -> Bool { entry is :slip(slip) and slip.outcome is :marked(_) }

// How many entries come before the run of such ones at the end.
pub fn size_without_last(history: [Entry], is_such: fn(Entry) -> Bool) -> Size {
  last = history.find_last_where(entry => not is_such(entry)) else return 0
  last + 1
}
