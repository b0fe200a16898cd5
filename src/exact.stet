// Adds fractions without rounding. A rate such as one stud per 0.6 m has no exact decimal, and the
// smallest error in it would round up to another pack.
import big { Nat }

pub type Positive = Int where 0 < it

// The number `measure * amount / per`.
pub data Term { measure: Nat, amount: Positive, per: Positive }

// It isn't reduced, since a sum has at most one term for each line of the recipes.
pub type Fraction { pub readonly numerator: Nat, pub readonly denominator: Nat }

fn nat(n: Positive) -> Nat { Nat.from_u64(u64(n)) }

pub fn sum(terms: [Term]) -> Fraction {
  var total = Fraction { numerator: Nat.zero(), denominator: nat(1) }
  for term in terms { total = total.plus(term) }
  total
}

fn Fraction.plus(self, term: Term) -> Fraction {
  per = nat(term.per)
  added = term.measure.mul(nat(term.amount))
  Fraction {
    numerator: @numerator.mul(per).add(added.mul(@denominator)),
    denominator: @denominator.mul(per),
  }
}

// Returns the fewest packs of this size that hold the number.
pub fn Fraction.packs_of(self, size: Positive) -> Nat {
  division = @numerator.div_rem(@denominator.mul(nat(size))) else panic("the divisor is positive")
  if division.remainder.is_zero() { division.quotient } else { division.quotient.add(nat(1)) }
}
