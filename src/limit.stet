// Decides whether a range meets a limit.
import ./arithmetic { Arithmetic, Fraction }
import ./syntax { Comparison, Number }

// The bound is a decimal, so a range that's written to enough places has the range's own verdict.
pub type Limit { comparison: Comparison, bound: Fraction }

pub table Verdict | word: Str {
  met             | "passes"
  broken          | "fails"
  undecided       | "undecided"
}

pub fn Limit.new(comparison: Comparison, bound: Number) -> Limit {
  Limit { comparison, bound: Arithmetic.read_decimal(bound.text) }
}

// Being equal meets the limit.
fn Limit.is_met_by(self, number: Fraction) -> Bool {
  match @comparison {
    :at_most => not Arithmetic.is_less(@bound, number)
    :at_least => not Arithmetic.is_less(number, @bound)
  }
}

// A limit has only one side, so if the ends of a range agree, so does all that's between them.
pub fn Limit.verdict(self, low: Fraction, high: Fraction) -> Verdict {
  match (@is_met_by(low), @is_met_by(high)) {
    (true, true) => :met
    (false, false) => :broken
    else => :undecided
  }
}
