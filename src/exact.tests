fn term(measure: u64, amount: Positive, per: Positive) -> Term {
  Term { measure: Nat.from_u64(measure), amount, per }
}

test "thirds add up to a whole pack, and the least bit more takes another" {
  thirds = List.filled(3, term(1, 1, 3))
  expect sum(thirds).packs_of(1).decimal() == "1"
  expect sum(thirds + [term(1, 1, Int.max_value())]).packs_of(1).decimal() == "2"
  expect sum([]).packs_of(1).is_zero()
}

test "a sum may be far larger than an Int" {
  huge = term(1_000_000_000_000_000_000, 1_000_000_000_000_000_000, 1)
  expect sum([huge, huge]).packs_of(1).decimal() == "2" + "0".repeat(36)
}

type Digit = Int where 1 <= it <= 9

test "packs agree with counting in 2520ths" (terms: List<(u8, Digit, Digit)>, pack: Digit) {
  parts = terms.sum(((measure, amount, per)) => Int(measure) * amount * (2520 / per))
  packs = sum(terms.map(((measure, amount, per)) => term(measure, amount, per))).packs_of(pack)
  expect packs.decimal() == "{parts.ceil_div(2520 * pack)}"
}
