// Writes an exact chance as a short decimal, for people to read. No verdict depends on it.
import big { Nat, power }

part proofs/chance

const significant_digits = 4
const max_leading_zeros = 5  // A smaller chance is written with an exponent.

// The number `digits` / 10^`places`.
data Short { digits: Size, places: Size }

// The text is `digits` / 10^`places`, written like 1 or 0.05.
spec fn is_plainly(text: [u8], digits: Int, places: Int) -> Bool {
  point = text.size - places - 1
  if places != 0 and not (0 < point < text.size and text[point] == '.') { return false }
  figures = if places == 0 { text } else { text[..point] + text[point + 1..] }
  figures.size > 0
    and (every figure in figures { '0' <= figure <= '9' })
    and value_of_digits(figures, 10) == digits
}

// The text is this number, written plainly or like 3.334e-10.
spec fn spells(text: [u8], number: Short) -> Bool {
  is_plainly(text, number.digits, number.places) or any exponent in 1..=number.places {
    suffix = "e-" + signed_decimal(exponent)
    text.ends_with(suffix)
      and is_plainly(text[..text.size - suffix.size], number.digits, number.places - exponent)
  }
}

spec fn is_exactly(number: Short, part: Int, whole: Int) -> Bool {
  number.digits * whole == part * power(10, number.places)
}

// The number is above the chance, by less than a thousandth of the chance.
spec fn is_just_above(number: Short, part: Int, whole: Int) -> Bool {
  scaled = part * power(10, number.places)
  scaled < number.digits * whole and 1000 * number.digits * whole < 1001 * scaled
}

// The text tells the truth about a chance of `part` in `whole`.
pub spec fn describes(text: [u8], part: Int, whole: Int) -> Bool {
  any number: Short {
    if text.strip_prefix("just under ") is some(rest) {
      spells(rest, number) and is_just_above(number, part, whole)
    } else {
      spells(text, number) and is_exactly(number, part, whole)
    }
  }
}

// Puts a decimal point before the last `places` figures.
fn with_point(figures: Str, places: Size) -> Text {
  require places < figures.size
  claim if every figure in figures.bytes { '0' <= figure <= '9' } {
    is_plainly(result, value_of_digits(figures, 10), places) and result[0] == figures[0]
  }

  point = figures.size - places
  if places == 0 { figures } else { "{figures[..point]}.{figures[point..]}" }
}

fn as_decimal(number: Short) -> Text {
  claim spells(result, number)
  claim '0' <= result[0] <= '9'

  figures = "{number.digits}"
  leading_zeros = number.places - figures.size
  if leading_zeros <= max_leading_zeros {
    return with_point(number.digits.zero_pad(number.places + 1), number.places)
  }

  "{with_point(figures, figures.size - 1)}e-{leading_zeros + 1}"
}

fn without_trailing_zeros(number: Short) -> Short {
  claim result.places <= number.places
  claim result.digits * power(10, number.places - result.places) == number.digits

  var digits = number.digits, places = number.places
  while places > 0 and digits % 10 == 0 {
    digits /= 10
    places -= 1
  }

  Short { digits, places }
}

// Returns a chance rounded up to its significant digits, and whether that's its exact value.
fn rounded_up(part: Nat, whole: Nat) -> (Short, Bool) {
  require not part.is_zero(), part.compare(whole) <= 0
  claim if result.1 {
    is_exactly(result.0, part.value(), whole.value())
  } else {
    is_just_above(result.0, part.value(), whole.value())
  }

  ten = Nat.from_u64(10)
  enough = whole.mul(ten.pow(significant_digits - 1))
  var scaled = copy part, places: Size = 0
  while scaled.compare(enough) < 0 {
    invariant scaled.value() == part.value() * power(10, places)

    scaled = scaled.mul(ten)
    places += 1
  }

  division = scaled.div_rem(whole) else panic("the whole is at least the part, which isn't 0")
  digits = division.quotient.to_u64() else panic("it has only the significant digits")
  is_exact = division.remainder.is_zero()
  (Short { digits: Int(digits) + Int(not is_exact), places }, is_exact)
}

// Describes a chance of `part` in `whole`. It rounds up, and says so, so that the evidence for
// clustering never looks stronger than it is.
pub fn describe(part: Nat, whole: Nat) -> Text {
  require not part.is_zero(), part.compare(whole) <= 0
  claim describes(result, part.value(), whole.value())

  (rounded, is_exact) = rounded_up(part, whole)
  number = without_trailing_zeros(rounded)
  proof zeros_do_not_matter(rounded, number, part.value(), whole.value())
  if is_exact { as_decimal(number) } else { "just under {as_decimal(number)}" }
}
