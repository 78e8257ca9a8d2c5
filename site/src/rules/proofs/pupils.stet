// The steps of settling a history's moves.
part of pupils

proof fn splitting_at_a_move(history: [Entry], from: Int, at: Int) {
  require 0 <= from <= at < history.size and history[at].is_move()
  claim history.filter(is_dated)
    == history[..from].filter(is_dated)
      + history[from..at].filter(is_dated)
      + history[at + 1..].filter(is_dated)
  claim if is_in_order(history) {
    is_in_order(history[..from]) and is_in_order(history[at + 1..])
  }

  prove history == history[..from] + history[from..at] + [history[at]] + history[at + 1..]

  // Any stretch of a history that's in order is in order too.
  if is_in_order(history) {
    order.a_part_is_in_order(history, 0, from)
    order.a_part_is_in_order(history, at + 1, history.size)
  }
}
