// Writes numbers for people. This is the only place where anything is rounded.
import ./arithmetic { Arithmetic, Fraction }
import ./estimate { Estimate }
import ./limit { Limit }
import ./syntax { Places }

const max_leading_zeros = 6  // A smaller number is written with an exponent.
const hint_digits = 7        // How much is shown of a decimal that never ends.

// Writes a number in full: as a decimal if that ends, and otherwise as a fraction.
pub fn exactly(number: Fraction) -> Text {
  places = Arithmetic.decimal_places(number) else return number.text()
  rounded(number, -places)
}

// Writes a number in full, then the suffix, and then a fraction's rough size.
pub fn exactly_with_hint(number: Fraction, suffix: Str) -> Text {
  text = exactly(number) + suffix
  if Arithmetic.decimal_places(number) is not none { return text }
  "{text} (about {rounded(number, Arithmetic.first_place(number) + 1 - hint_digits)})"
}

// Writes a measured value down to the finest digit that its margin is less than 5 of. The margin is
// then at least half of that digit, which is as far as rounding can move the value. With the
// rounding, what's written is out by less than 5.5 in its last digit.
pub fn justified(estimate: Estimate) -> Text {
  require not estimate.is_exact()

  rounded(estimate.value, finest_place(estimate))
}

// Whether a value with this many places has no digit that its margin could move by 5 or more.
pub fn justifies(estimate: Estimate, places: Places) -> Bool {
  estimate.is_exact() or finest_place(estimate) <= -places
}

fn finest_place(estimate: Estimate) -> Int {
  Arithmetic.first_place(Arithmetic.divide(estimate.margin(), Fraction.whole(5))) + 1
}

// Writes the nearest figure that has this many places, however large or small it is.
pub fn to_places(number: Fraction, places: Places) -> Text {
  without_exponent(Arithmetic.round_to_nearest(in_steps(number, -places)).text(), places)
}

// Writes a margin with two digits, rounded up so that it's never understated.
pub fn margin(size: Fraction) -> Text {
  require size.is_positive()

  place = margin_place(size)
  written(Arithmetic.round_up(in_steps(size, place)), place)
}

// Writes both ends of a range to the same place as its margin, rounded outward so that the truth is
// still between them.
pub fn ends(estimate: Estimate) -> (Text, Text) {
  require not estimate.is_exact()

  written_ends(estimate, margin_place(estimate.margin()))
}

// Writes the ends as `ends` does, with the fewest extra places that give the range's own verdict.
pub fn ends_against(estimate: Estimate, limit: Limit) -> (Text, Text) {
  require not estimate.is_exact()
  claim before written_ends(shown, place) { keeps_verdict(shown, limit, place) returned true }

  // A finer place never loses the verdict, and it may be thousands of places away. So this goes
  // down in strides that double, and then halves the last stride.
  var fine = margin_place(estimate.margin()), stride = 1
  var too_coarse = fine + 1
  while not keeps_verdict(estimate, limit, fine) {
    too_coarse = fine
    fine -= stride
    stride *= 2
  }

  while too_coarse - fine > 1 {
    middle = fine + (too_coarse - fine) / 2
    if keeps_verdict(estimate, limit, middle) { fine = middle } else { too_coarse = middle }
  }

  written_ends(estimate, fine)
}

fn keeps_verdict(estimate: Estimate, limit: Limit, place: Int) -> Bool {
  (low, high) = outward_steps(estimate, place)
  step = step_at(place)
  limit.verdict(Arithmetic.multiply(low, step), Arithmetic.multiply(high, step))
    == limit.verdict(estimate.low, estimate.high)
}

fn written_ends(estimate: Estimate, place: Int) -> (Text, Text) {
  (low, high) = outward_steps(estimate, place)
  (written(low, place), written(high, place))
}

fn outward_steps(estimate: Estimate, place: Int) -> (Fraction, Fraction) {
  low = Arithmetic.round_down(in_steps(estimate.low, place))
  (low, Arithmetic.round_up(in_steps(estimate.high, place)))
}

fn margin_place(size: Fraction) -> Int { Arithmetic.first_place(size) - 1 }

fn rounded(number: Fraction, place: Int) -> Text {
  written(Arithmetic.round_to_nearest(in_steps(number, place)), place)
}

fn in_steps(number: Fraction, place: Int) -> Fraction { Arithmetic.divide(number, step_at(place)) }

fn step_at(place: Int) -> Fraction { Arithmetic.power(Fraction.whole(10), place) }

// Writes a whole number of steps of 10^place. The last digit written is always at that place, so
// 5700 to the nearest hundred is 5.7e3, and a worksheet reads it back with the same precision.
fn written(steps: Fraction, place: Int) -> Text {
  whole = steps.text()
  (sign, digits) = sign_and_digits(whole)
  first_place = place + digits.size - 1
  if place > 0 or first_place < -max_leading_zeros {
    point = if digits.size > 1 { "." } else { "" }
    return "{sign}{digits[..1]}{point}{digits[1..]}e{first_place}"
  }

  without_exponent(whole, -place)
}

// Moves a whole number's point to the left, so "-5" with 2 places is -0.05.
fn without_exponent(whole: Str, places: Size) -> Text {
  if places == 0 { return whole }

  (sign, digits) = sign_and_digits(whole)
  padded = digits.pad_start(places + 1, '0')
  "{sign}{padded[..padded.size - places]}.{padded[padded.size - places..]}"
}

fn sign_and_digits(whole: Str) -> (Str, Str) {
  if whole.strip_prefix("-") is some(digits) { ("-", digits) } else { ("", whole) }
}
