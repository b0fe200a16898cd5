// Adds fractions without rounding. A rate such as one stud per 0.6 m has no exact decimal, and the
// smallest error in it would round up to another pack.
import big { Nat }

pub type Positive = Int where 0 < it

// The number `measure * amount / per`.
pub data Term { measure: Nat, amount: Positive, per: Positive }

// It isn't reduced, since a sum has at most one term for each line of the recipes.
pub type Fraction { pub readonly numerator: Nat, pub readonly denominator: Nat }
  claim @denominator.value() > 0

fn nat(n: Positive) -> Nat { Nat.from_u64(u64(n)) }

// Its value has no limit. A few awkward rates have no common denominator that fits in an Int, and
// a claim about every Int would say nothing of those.
pub spec data Denominator { value: Int }

pub spec fn is_common_to(terms: [Term], common: Int) -> Bool {
  every term in terms { common % term.per == 0 }
}

// The sum as it's taught in school, counted in parts of a common denominator.
pub spec fn parts(terms: [Term], common: Int) -> Int {
  terms.sum(term => term.measure.value() * term.amount * (common / term.per))
}

pub spec fn Fraction.is_sum_of(self, terms: [Term]) -> Bool {
  every common: Denominator {
    if is_common_to(terms, common.value) {
      @numerator.value() * common.value == parts(terms, common.value) * @denominator.value()
    }
  }
}

pub fn no_pause() {}

// `pause` is called between terms, since thousands of them take a while.
pub fn sum(terms: [Term], pause: fn() = no_pause) -> Fraction {
  claim result.is_sum_of(terms)

  var total = Fraction { numerator: Nat.zero(), denominator: nat(1) }
  for at, term in terms {
    invariant total.is_sum_of(terms[..at])

    total = total.plus(term)
    pause()
  }

  total
}

fn Fraction.plus(self, term: Term) -> Fraction {
  per = nat(term.per)
  added = term.measure.mul(nat(term.amount))
  Fraction {
    numerator: @numerator.mul(per).add(added.mul(@denominator)),
    denominator: @denominator.mul(per),
  }
}

// Returns the fewest packs of this size that hold the number.
pub fn Fraction.packs_of(self, size: Positive) -> Nat {
  spec pack = size * @denominator.value()

  claim result.value() * pack >= @numerator.value()       // They're enough,
  claim (result.value() - 1) * pack < @numerator.value()  // and one fewer wouldn't be.

  division = @numerator.div_rem(@denominator.mul(nat(size))) else panic("the divisor is positive")
  if division.remainder.is_zero() { division.quotient } else { division.quotient.add(nat(1)) }
}

// That many packs are enough, and one fewer wouldn't be.
pub spec fn are_fewest(packs: Int, size: Int, needed: Int) -> Bool {
  (packs - 1) * size < needed <= packs * size
}

// They're the fewest that hold the terms' sum, over any common denominator.
pub spec fn hold_sum(packs: Nat, size: Int, terms: [Term]) -> Bool {
  every common: Denominator {
    if common.value > 0 and is_common_to(terms, common.value) {
      are_fewest(packs.value(), size * common.value, parts(terms, common.value))
    }
  }
}

pub proof fn packs_hold_sum(packs: Nat, size: Int, terms: [Term], total: Fraction) {
  require total.is_sum_of(terms)
  require are_fewest(packs.value(), size * total.denominator.value(), total.numerator.value())

  claim hold_sum(packs, size, terms)
}
