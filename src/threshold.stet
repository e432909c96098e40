// The threshold for declaring clustering, kept as an exact fraction.
import big { Nat }
import system

pub type Threshold {
  pub readonly numerator: Nat,
  pub readonly denominator: Nat,
  pub readonly written: Text,
}
  claim 0 < @numerator.value() < @denominator.value()

  // The number that decides the verdicts is the one that was written, and that the report shows.
  claim spells(@written, @numerator.value(), @denominator.value())

spec fn is_digits(text: [u8]) -> Bool {
  text.size > 0 and every byte in text { '0' <= byte <= '9' }
}

// The text is a fraction such as 1/20, or a decimal such as 0.05 or .05, with just this value.
spec fn spells(text: [u8], numerator: Int, denominator: Int) -> Bool {
  any at in 0..text.size {
    before = text[..at]
    after = text[at + 1..]
    is_fraction = text[at] == '/'
      and is_digits(before)
      and numerator == value_of_digits(before, 10)
      and denominator == value_of_digits(after, 10)
    is_decimal = text[at] == '.'
      and (before == "" or before == "0")
      and numerator == value_of_digits(after, 10)
      and denominator == big.power(10, after.size)
    is_digits(after) and (is_fraction or is_decimal)
  }
}

pub Threshold is Shown, FromText {
  misfit = "must be above 0 and below 1, written like 0.05 or 1/20"

  fn text(self) -> Text {
    claim result == @written

    @written
  }

  // Reads a fraction such as 1/20, or a decimal such as 0.05 or .05.
  fn read(written: Str) -> Threshold? {
    claim if result is some(threshold) { threshold.written == written }

    // Every number between 0 and 1 is accepted, and a text has only one value.
    claim every above: Nat, below: Nat {
      if spells(written, above.value(), below.value()) and 0 < above.value() < below.value() {
        result is some(threshold)
          and threshold.numerator.value() == above.value()
          and threshold.denominator.value() == below.value()
      }
    }

    (numerator, denominator) = if written.cut('/') is (above, some(below)) {
      (try whole_number(above), try whole_number(below))
    } else {
      places = try written.trim_prefix("0").strip_prefix(".")
      (try whole_number(places), Nat.from_u64(10).pow(places.size))
    }

    if numerator.is_zero() or numerator.compare(denominator) >= 0 { return none }
    Threshold { numerator, denominator, written }
  }
}

fn whole_number(digits: Str) -> Nat? { Nat.parse_decimal(digits, system.no_limit) }

// A chance of `part` in `whole` is at or below the threshold.
pub spec fn Threshold.covers(self, part: Int, whole: Int) -> Bool {
  part * @denominator.value() <= @numerator.value() * whole
}

pub fn Threshold.is_met_by(self, part: Nat, whole: Nat) -> Bool {
  claim result == @covers(part.value(), whole.value())

  part.mul(@denominator).compare(@numerator.mul(whole)) <= 0
}
