// The threshold for declaring clustering, kept as an exact fraction.
import big { Nat }
import system

pub type Threshold { pub readonly numerator: Nat, pub readonly denominator: Nat, written: Text }
  claim 0 < @numerator.value() < @denominator.value()

pub Threshold is Shown, FromText {
  misfit = "must be above 0 and below 1, written like 0.05 or 1/20"

  fn text(self) -> Text { @written }

  // Reads a fraction such as 1/20, or a decimal such as 0.05 or .05.
  fn read(written: Str) -> Threshold? {
    (numerator, denominator) = if written.cut('/') is (above, some(below)) {
      (try whole_number(above), try whole_number(below))
    } else {
      places = try written.trim_prefix("0").strip_prefix(".")
      (try whole_number(places), Nat.from_u64(10).pow(places.size))
    }

    if numerator.is_zero() or numerator.compare(denominator) >= 0 { return none }
    Threshold { numerator, denominator, written }
  }
}

fn whole_number(digits: Str) -> Nat? { Nat.parse_decimal(digits, system.no_limit) }

// A chance of `part` in `whole` is at or below the threshold.
pub spec fn Threshold.covers(self, part: Int, whole: Int) -> Bool {
  part * @denominator.value() <= @numerator.value() * whole
}

pub fn Threshold.is_met_by(self, part: Nat, whole: Nat) -> Bool {
  claim result == @covers(part.value(), whole.value())

  part.mul(@denominator).compare(@numerator.mul(whole)) <= 0
}
