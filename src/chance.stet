// Writes an exact chance as a short decimal, for people to read. No verdict depends on it.
import big { Nat }

const significant_digits = 4
const max_leading_zeros = 5  // A smaller chance is written with an exponent.

// Writes the number `digits` / 10^`places`, which is above 0 and at most 1.
fn as_decimal(digits: Str, places: Int) -> Text {
  if digits.size > places { return "1" }
  leading_zeros = places - digits.size
  if leading_zeros <= max_leading_zeros {
    return "0.{"0".repeat(leading_zeros)}{digits}".without_trailing_zeros()
  }

  mantissa = "{digits[..1]}.{digits[1..]}".without_trailing_zeros()
  "{mantissa}e-{leading_zeros + 1}"
}

// Describes a chance of `part` in `whole`. It rounds up, and says so, so that the evidence for
// clustering never looks stronger than it is.
pub fn describe(part: Nat, whole: Nat) -> Text {
  require not part.is_zero(), part.compare(whole) <= 0

  ten = Nat.from_u64(10)
  enough = whole.mul(ten.pow(significant_digits - 1))
  var scaled = copy part, places = 0
  while scaled.compare(enough) < 0 {
    scaled = scaled.mul(ten)
    places += 1
  }

  division = scaled.div_rem(whole) else panic("the whole is at least the part, which isn't 0")
  if division.remainder.is_zero() { return as_decimal(division.quotient.decimal(), places) }
  "just under {as_decimal(division.quotient.add(Nat.from_u64(1)).decimal(), places)}"
}
