// The steps of sorting a history.
part of order

proof fn overtaking_keeps_marks_and_moves(history: [Entry], at: Int, entry: Entry) {
  require 0 <= at <= history.size and history[at..].all(other => overtakes(entry, other))
  claim (history[..at] + [entry] + history[at..]).filter(is_mark_or_move)
    == (history + [entry]).filter(is_mark_or_move)

  prove history == history[..at] + history[at..]

  if is_mark_or_move(entry) { filter_none(history[at..], is_mark_or_move) }
}

// No marked slip that's sorted is for a later day than one that's to come, but across a move.
spec fn can_follow(sorted: [Entry], history: [Entry], done: Int) -> Bool {
  every i in 0..sorted.size {
    every j in done..history.size {
      if is_marked(sorted[i])
          and is_marked(history[j])
          and is_for_later_day(sorted[i], history[j]) {
        has_move(sorted, i, sorted.size) or has_move(history, done, j)
      }
    }
  }
}

proof fn sorting_goes_on(before: [Entry], after: [Entry], at: Int, history: [Entry], done: Int) {
  require 0 <= done < history.size and 0 <= at <= before.size
  require are_marks_in_order(history) and is_in_order(before) and can_follow(before, history, done)
  require after == before[..at] + [history[done]] + before[at..]
  require every i in at..before.size { overtakes(history[done], before[i]) }
  require at == 0 or not overtakes(history[done], before[at - 1])
  claim is_in_order(after)
  claim can_follow(after, history, done + 1)

  prove not has_move(before, at, before.size)
}

pub proof fn a_move_joins_ordered_parts(past: [Entry], move: Entry, coming: [Entry]) {
  require move.is_move() and is_in_order(past) and is_in_order(coming)
  claim is_in_order(past + [move] + coming)
}

pub proof fn dropping_slips_keeps_the_order(
  history: [Entry],
  from: Int,
  is_kept: fn(Entry) -> Bool,
) {
  require 0 <= from <= history.size and is_in_order(history)
  require every entry in history { not entry.is_move() or is_kept(entry) }
  claim is_in_order(history[..from] + history[from..].filter(is_kept))
  decreases history.size - from

  if from == history.size { return }
  spec rest = history[from + 1..]
  prove history[from..] == [history[from]] + rest
  if is_kept(history[from]) {
    dropping_slips_keeps_the_order(history, from + 1, is_kept)
  } else {
    spec shorter = history[..from] + rest
    dropping_slips_keeps_the_order(shorter, from, is_kept)
  }
}

pub proof fn adding_again(first: [Entry], before: [Entry], after: [Entry], entry: Entry) {
  require only_adds(first, before) and is_added(before, after, entry) and not before.has(entry)
  claim only_adds(first, after)
}

pub proof fn striking_out_spares(
  history: [Entry],
  is_kept: fn(Entry) -> Bool,
  is_spared: fn(Entry) -> Bool,
) {
  require every entry in history { is_kept(entry) or not is_spared(entry) }
  claim history.filter(is_kept).filter(is_spared) == history.filter(is_spared)

  if history.is_empty() { return }
  striking_out_spares(history[1..], is_kept, is_spared)
}

pub proof fn a_part_is_in_order(history: [Entry], from: Int, to: Int) {
  require 0 <= from <= to <= history.size and is_in_order(history)
  claim is_in_order(history[from..to])
}
