// How much voting weight the bylaws ask for.
import json { Json }

// Leaves room for a percentage with four decimal places.
type Term = Int where 1 <= it <= 1_000_000
type Percent = Decimal(4)

pub data Fraction { numerator: Term, denominator: Term }

pub type Threshold = at_least(Fraction) | more_than(Fraction) | weight(Int)
pub Threshold is Json

pub const majority: Threshold = :more_than(Fraction { numerator: 1, denominator: 2 })

// Reads "50%", "66.67%", "2/3", any of those after "more than ", or a weight such as "120".
pub fn Threshold.parse(text: Str) -> Threshold? {
  if text.strip_prefix("more than ") is some(share) {
    fraction = try parse_fraction(share)
    return if fraction.numerator < fraction.denominator { :more_than(fraction) } else { none }
  }

  if text.parse_digits(10) is some(digits) {
    weight = try Int.of(digits)
    return if weight > 0 { :weight(weight) } else { none }
  }

  fraction = try parse_fraction(text)
  if fraction.numerator <= fraction.denominator { :at_least(fraction) } else { none }
}

fn parse_fraction(text: Str) -> Fraction? {
  if text.strip_suffix("%") is some(number) {
    percent = try Percent.read(number)
    return Fraction { numerator: try Term.of(percent.units), denominator: 1_000_000 }
  }

  (above, some(below)) = text.cut('/') else return none
  Fraction {
    numerator: try Term.of(try above.to_int()),
    denominator: try Term.of(try below.to_int()),
  }
}

pub spec fn Threshold.is_met(self, part: Int, whole: Int) -> Bool {
  match self {
    :at_least(share) => part * share.denominator >= whole * share.numerator
    :more_than(share) => part * share.denominator > whole * share.numerator
    :weight(weight) => part >= weight
  }
}

// Returns the least weight out of `whole` that meets the threshold.
pub fn Threshold.needed(self, whole: Int) -> Int {
  require whole >= 0
  claim every part: Int { (part >= result) == @is_met(part, whole) }

  match self {
    :at_least(share) => {
      Int((i128(whole) * share.numerator + share.denominator - 1) / share.denominator)
    }
    :more_than(share) => Int(i128(whole) * share.numerator / share.denominator + 1)
    :weight(weight) => weight
  }
}
