// A slip of the finger never brings back some other slip.
part of codes

pub proof fn one_wrong_symbol_is_noticed(code: Code, typed: Str, at: Int, wrong: u8) {
  spec symbols = code.symbols()

  require 0 <= at < 6 and wrong != symbols[at]
  require symbols_in(typed) == symbols[..].with_item_at(at, wrong)

  claim Code.parse(typed) is none

  symbols_add_up(code)
  if Code.parse(typed) is some(other) {
    symbols_add_up(other)
    prove not adds_up(symbols[..].with_item_at(at, wrong)) by { cases at }
  }
}

pub proof fn two_swapped_symbols_are_noticed(code: Code, typed: Str, first: Int, second: Int) {
  spec symbols = code.symbols()

  require 0 <= first < second < 6 and symbols[first] != symbols[second]
  require symbols_in(typed) == symbols[..].swapped(first, second)

  claim Code.parse(typed) is none

  swap_upsets_the_sum(symbols, first, second)
  if Code.parse(typed) is some(other) { symbols_add_up(other) }
}

spec fn value(symbol: u8) -> Int {
  opaque

  claim -1 <= result < base and (result == -1 or alphabet[result] == symbol)

  digit_of(symbol) else -1
}

// The check digit counts against the rest, so a whole code adds up to a multiple of the base.
spec fn weight(at: Int) -> Int {
  if at == 5 { -1 } else { at + 2 }
}

spec fn total(symbols: [u8]) -> Int {
  [a, b, c, d, e, check] = symbols else return 1
  2 * value(a) + 3 * value(b) + 4 * value(c) + 5 * value(d) + 6 * value(e) - value(check)
}

spec fn adds_up(symbols: [u8]) -> Bool {
  symbols.size == 6
    and symbols.all(symbol => value(symbol) >= 0)
    and total(symbols).floor_mod(base) == 0
}

proof fn symbols_add_up(code: Code) { claim adds_up(code.symbols()) }

proof fn base_is_prime(factor: Int, change: Int) {
  require 0 < factor.abs() < 8 and 0 < change.abs() < base
  claim (factor * change).floor_mod(base) != 0 by { cases factor }
}

proof fn swap_upsets_the_sum(symbols: [u8], first: Int, second: Int) {
  require adds_up(symbols) and 0 <= first < second < 6 and symbols[first] != symbols[second]
  claim not adds_up(symbols.swapped(first, second))

  spec factor = weight(first) - weight(second)
  spec change = value(symbols[second]) - value(symbols[first])
  prove total(symbols.swapped(first, second)) == total(symbols) + factor * change

  base_is_prime(factor, change)
}
