// Rules that take more than one call to state.

import ./uncertainty { Notation, Reading, Unit, rewrite }

// A value or a limit that's converted as written between °C and K, and then back, is the same.
pub fn temperature_comes_back(
  original: Reading,
  from: Unit,
  to: Unit,
  first: Notation,
  second: Notation,
) -> ProofOnly<Bool> {
  proved require original.unit() == some(from), from.needs_shift_to(to)
  claim if succeeds { result } else { first == :percent or second == :percent }

  there = rewrite(original, first, target: to).reading
  back = rewrite(there, second, target: from).reading
  proof same_temperature_is_same_size(
    from,
    back.main_number().exact(),
    original.main_number().exact(),
  )
  proof_only(back.main_number().exact() == original.main_number().exact())
}

proof fn same_temperature_is_same_size(unit: Unit, one: Int, other: Int) {
  require unit.kelvins(one) == unit.kelvins(other)
  claim one == other
}
