// Keeps a history in the order in which it counts. That's by day between one move and the next, and
// by printing within a day. A lesson goes where a slip for its day would.
import time
import ./entries { Entry, is_marked }

part proofs/order

pub spec fn is_in_order(history: [Entry]) -> Bool {
  every later in 0..history.size {
    every earlier in 0..later { is_pair_in_order(history, earlier, later) }
  }
}

spec fn is_pair_in_order(history: [Entry], earlier: Int, later: Int) -> Bool {
  require 0 <= earlier < later < history.size

  not is_for_later_day(history[earlier], history[later]) or has_move(history, earlier, later)
}

pub spec fn is_for_later_day(entry: Entry, other: Entry) -> Bool {
  match (entry, other) {
    (:slip(a), :slip(b)) => a.day > b.day
    (:slip(a), :lesson(b)) => a.day > b.day
    (:lesson(a), :slip(b)) => a.day > b.day
    (:lesson(a), :lesson(b)) => a.day > b.day
    else => false
  }
}

fn day_of(entry: Entry) -> time.Date? {
  match entry {
    :placed(_) | :moved_back(_, _) => none
    :slip(slip) => slip.day
    :lesson(lesson) => lesson.day
  }
}

fn is_earlier(entry: Entry, other: Entry) -> Bool {
  claim result == is_for_later_day(other, entry)

  day_of(entry) is some(day) and day_of(other) is some(later) and day < later
}

spec fn has_move(history: [Entry], from: Int, to: Int) -> Bool {
  require 0 <= from and to <= history.size

  any between in from..to { history[between].is_move() }
}

pub spec fn are_marks_in_order(history: [Entry]) -> Bool {
  every later in 0..history.size {
    every earlier in 0..later {
      if is_marked(history[earlier]) and is_marked(history[later]) {
        is_pair_in_order(history, earlier, later)
      }
    }
  }
}

pub fn add_by_day(edit history: List<Entry>, entry: Entry) {
  require not entry.is_move()
  claim is_added(old history, history, entry)
  claim if is_in_order(old history) { is_in_order(history) }

  at = size_without_last(history, other => is_earlier(entry, other))
  history.insert(at, entry)
}

// The entry is all that's new, and it comes after every move and all else of its day or before.
pub spec fn is_added(before: [Entry], after: [Entry], entry: Entry) -> Bool {
  any at in 0..=before.size {
    after == before[..at] + [entry] + before[at..]
      and before[at..].all(other => is_for_later_day(other, entry))
  }
}

// All that was there still is, in the same order.
pub spec fn only_adds(before: [Entry], after: [Entry]) -> Bool {
  after.filter(entry => before.has(entry)) == before
}

// Marked slips never change places with each other, so a pupil whose marks were saved in the order
// of printing stays where they stand.
pub fn in_order(history: [Entry]) -> List<Entry> {
  claim is_permutation(result, history)
  claim result.filter(is_mark_or_move) == history.filter(is_mark_or_move)
  claim if are_marks_in_order(history) { is_in_order(result) }
  claim if is_in_order(history) { result == history }

  var sorted = List<Entry>()
  for done, entry in history {
    invariant is_permutation(sorted, history[..done]) and sorted.size == done
    invariant if is_in_order(history) { sorted == history[..done] }

    // No mark or move passes another.
    invariant sorted.filter(is_mark_or_move) == history[..done].filter(is_mark_or_move)

    // If the marks are in order, no marked slip ever has to pass another.
    invariant if are_marks_in_order(history) { is_in_order(sorted) }

    // That goes for those that are still to come, too.
    invariant if are_marks_in_order(history) { can_follow(sorted, history, done) }

    at = size_without_last(sorted, other => overtakes(entry, other))
    spec before = sorted
    prove if is_in_order(history) and done > 0 { not is_for_later_day(history[done - 1], entry) }
    prove if is_in_order(history) { at == done }
    sorted.insert(at, entry)
    proof overtaking_keeps_marks_and_moves(before, at, entry)
    proof if are_marks_in_order(history) { sorting_goes_on(before, sorted, at, history, done) }
    prove history[..done + 1] == history[..done] + [entry]
  }

  sorted
}

fn overtakes(entry: Entry, other: Entry) -> Bool {
  is_earlier(entry, other) and not (is_marked(entry) and is_marked(other))
}

spec fn is_mark_or_move(entry: Entry) -> Bool { is_marked(entry) or entry.is_move() }

// How many entries come before the run of such ones at the end.
pub fn size_without_last(history: [Entry], is_such: fn(Entry) -> Bool) -> Size {
  last = history.find_last_where(entry => not is_such(entry)) else return 0
  last + 1
}
