// The teacher's moves. `Pupil.move_to` makes one, and `with_moves_settled` says which count. That's
// worked out from the marks each time, so a late mark can bring back a move that had been replaced
// or undone.
part of pupils

// A move starts its skill afresh, so it goes before any slips of that skill that are still to
// be done. Whether it replaces or undoes earlier ones is for `with_moves_settled` to say.
pub fn Pupil.move_to(edit self, skill: Skill, today: time.Date) {
  claim is_permutation(@history.filter(is_dated), (old @history).filter(is_dated))
  claim if @standing() returns standing { standing.next_skill() == skill }
  claim if @standing() returns standing {
    every other: Skill { not standing.is_waiting(other) }
  }

  claim if is_in_order(old @history) { is_in_order(@history) }

  // No earlier move is forgotten, and the new one doesn't depend on absent or unmarked slips.
  claim @history == old @history
    or without_blanks(@history)
      == without_blanks(old @history) + [move_for(without_blanks(old @history), skill)]

  // A move that's recorded wipes the marks of none of its skill's slips that are still to be done.
  claim if @history != old @history {
    every i, entry in @history {
      if is_awaited(entry, skill, today) { @history[i..].all(later => later is :slip(_)) }
    }
  }

  if is_at(@counted(), skill) { return }
  marks = without_blanks(@history)
  move = move_for(marks, skill)
  @history = with_move(@history, move, skill, today)
  prove @history.filter(is_evidence) == marks + [move]
  prove if @counted() returns counted { stands_at(counted, skill) }
}

// Whether a move to the skill would have nothing to do.
fn is_at(counted: [Entry], skill: Skill) -> Bool {
  claim result == stands_at(counted, skill)

  standing = standing_of(counted)
  standing.next_skill() == skill and standing.waiting().is_empty()
}

spec fn stands_at(counted: [Entry], skill: Skill) -> Bool {
  if standing_after(counted) is some(standing) {
    standing.next_skill() == skill and every other: Skill { not standing.is_waiting(other) }
  }
}

// The entry that moves a pupil to the skill. If it leads straight back, it says how many moves it
// undoes, since late marks can change where the pupil stood before them.
fn move_for(history: [Entry], skill: Skill) -> Entry {
  claim result.moves_to() == skill
  claim if result is :moved_back(_, _) and with_moves_settled(history + [result]) returns settled {
    stands_at(settled, skill)
  }

  // It undoes as few as it can.
  replaceable = replaceable_moves(history)
  for i, from in reverse replaceable {
    back = Entry.moved_back(skill, replaceable.size - i)
    settled = with_moves_settled(history + [back])

    // A move that has a wait to end counts, wherever it leads.
    is_undoing = moves_in(settled) == moves_in(with_moves_settled(history[..from]))
    if is_undoing and is_at(settled, skill) { return back }
  }

  :placed(skill)
}

fn moves_in(history: [Entry]) -> Size { history.count(entry => entry.is_move()) }

// The move goes last, but for its skill's first slip that's still to be done and any such that
// count after it.
fn with_move(history: [Entry], move: Entry, skill: Skill, today: time.Date) -> List<Entry> {
  require move.moves_to() == skill
  claim is_permutation(result.filter(is_dated), history.filter(is_dated))
  claim result.filter(is_evidence) == history.filter(is_evidence) + [move]
  claim if is_in_order(history) { is_in_order(result) }
  claim any at in 0..result.size {
    result[at] == move
      and (every i in 0..at { not is_awaited(result[i], skill, today) })
      and every i in at + 1..result.size { is_to_be_done(result[i], today) }
  }

  unsorted = with_moves_settled(history + [move])
  settled = in_order(unsorted)
  first = settled.find_where(entry => is_awaited(entry, skill, today)) else settled.size
  taken = settled[first..].filter(entry => is_to_be_done(entry, today))
  past = history.filter(entry => not taken.has(entry))
  coming = in_order(history.filter(entry => taken.has(entry)))
  moved = past[..] + [move] + coming[..]

  proof permutation_partition(history, entry => not taken.has(entry), entry => taken.has(entry))
  prove is_permutation(past + coming, history)
  proof permutation_filter(past + coming, history, is_dated)
  prove moved.filter(is_dated) == (past + coming).filter(is_dated)
  prove moved[past.size] == move
  prove every entry in coming { is_to_be_done(entry, today) }
  proof permutation_filter(settled, unsorted, is_dated)
  prove is_permutation(settled.filter(is_dated), history.filter(is_dated))
  prove every entry in history.filter(is_dated) { settled.filter(is_dated).has(entry) }
  prove every entry in history { not is_dated(entry) or settled.has(entry) }
  prove every entry in settled { not is_awaited(entry, skill, today) or taken.has(entry) }

  prove every entry in past { not is_awaited(entry, skill, today) }
  proof filter_none(coming, is_evidence)
  proof order.striking_out_spares(history, entry => not taken.has(entry), is_evidence)
  prove past.filter(is_evidence) == history.filter(is_evidence)
  prove if is_in_order(history) { is_in_order(moved) } by {
    if is_in_order(history) {
      order.dropping_slips_keeps_the_order(history, 0, entry => not taken.has(entry))
      prove past == history[..0] + history[0..].filter(entry => not taken.has(entry))
      prove every entry in history.filter(entry => taken.has(entry)) { not is_marked(entry) }
      order.a_move_joins_ordered_parts(past, move, coming)
    }
  }

  moved
}

fn is_to_be_done(entry: Entry, today: time.Date) -> Bool {
  entry is :slip(slip) and slip.day >= today and slip.outcome is not :marked(_)
}

fn is_awaited(entry: Entry, skill: Skill, today: time.Date) -> Bool {
  is_to_be_done(entry, today) and entry is :slip(slip) and slip.code.skill == skill
}

// Leaves out the moves that have been replaced, and those that only undo others. Each that's left
// becomes a plain `:placed`.
fn with_moves_settled(history: [Entry]) -> List<Entry> {
  claim is_permutation(result.filter(is_dated), history.filter(is_dated))
  claim if is_in_order(history) { is_in_order(result) }
  claim result.all(entry => entry is not :moved_back(_, _))

  // Whether a new move counts or undoes others, it leaves the pupil at its skill.
  claim if history.last() is some(:placed(skill)) { stands_at(result, skill) }

  at = history.find_last_where(entry => entry.is_move()) else return history
  (move, since) = (history[at], history[at + 1..])
  from = first_replaced(history[..at], move) else at
  before = joined(with_moves_settled(history[..from]), history[from..at])
  proof splitting_at_a_move(history, from, at)
  prove is_permutation(before.filter(is_dated) + since.filter(is_dated), history.filter(is_dated))
  prove if history.last() is some(last) and last.is_move() { at == history.size - 1 }

  if from < at and only_undoes(history[..at], move, standing_of(before)) {
    return joined(before, since)
  }

  after_move(before, move.moves_to() else panic("not a move"), since)
}

// The positions of the moves that a new one would replace: those that no marked slip comes after.
fn replaceable_moves(history: [Entry]) -> List<Size> {
  claim result.all(at => at < history.size)

  var found = List<Size>()
  for at in size_without_last(history, entry => not is_marked(entry))..history.size {
    if history[at].is_move() { found.push(at) }
  }

  found
}

// Where the moves begin that this one replaces. A move back goes only as far as it first did.
fn first_replaced(earlier: [Entry], move: Entry) -> Size? {
  claim if result is some(from) { from < earlier.size }

  first_undone(earlier, move) else replaceable_moves(earlier).first()
}

// Where the moves begin that a move back undid. It's none if a slip has since been marked among
// them.
fn first_undone(earlier: [Entry], move: Entry) -> Size? {
  claim if result is some(from) { from < earlier.size }

  :moved_back(_, moves) = move else return none
  replaceable = replaceable_moves(earlier)
  replaceable.get(replaceable.size - moves)
}

// A move undoes those that it replaces if it leads to where the pupil stands without them, or did
// when it was made. But one that has a wait to end counts, wherever it leads.
fn only_undoes(earlier: [Entry], move: Entry, without_them: Standing) -> Bool {
  without_them.waiting().is_empty()
    and (first_undone(earlier, move) is not none or without_them.next_skill() == move.moves_to())
}

fn after_move(before: [Entry], skill: Skill, since: [Entry]) -> List<Entry> {
  claim result.filter(is_dated) == before.filter(is_dated) + since.filter(is_dated)
  claim if is_in_order(before) and is_in_order(since) { is_in_order(result) }
  claim if since.is_empty() { stands_at(result, skill) }

  proof if is_in_order(before) and is_in_order(since) {
    order.a_move_joins_ordered_parts(before, :placed(skill), since)
  }

  before + [Entry.placed(skill)] + since
}

// Adds the rest without its moves. With none between them, slips and lessons count by their days.
fn joined(take settled: List<Entry>, rest: [Entry]) -> List<Entry> {
  claim is_permutation(
    result.filter(is_dated),
    (old settled).filter(is_dated) + rest.filter(is_dated),
  )
  claim if is_in_order(old settled) { is_in_order(result) }
  claim if rest.is_empty() { result == old settled }
  claim result.all(entry => not entry.is_move() or (old settled).has(entry))

  for done, entry in rest {
    invariant is_permutation(
      settled.filter(is_dated),
      (old settled).filter(is_dated) + rest[..done].filter(is_dated),
    )

    spec before = settled
    if not entry.is_move() {
      add_by_day(edit settled, entry)
      prove is_permutation(settled, before + [entry])
      proof permutation_filter(settled, before + [entry], is_dated)
    }

    prove rest[..done + 1] == rest[..done] + [entry]
  }

  settled
}
