import ./helpers { valid_threshold }

fn as_fraction(written: Str) -> Text? {
  threshold = try Threshold.read(written)
  "{threshold.numerator}/{threshold.denominator}"
}

fn is_met(written: Str, part: u64, whole: u64) -> Bool {
  valid_threshold(written).is_met_by(Nat.from_u64(part), Nat.from_u64(whole))
}

test "a threshold is a decimal or a fraction" {
  expect as_fraction("0.05") == "5/100"
  expect as_fraction(".050") == "50/1000"
  expect as_fraction("1/60") == "1/60"
  expect as_fraction("0.0000000000000000000001") == "1/10000000000000000000000"
}

test "a threshold is above 0 and below 1" {
  expect as_fraction(each("0", "0.0", "0/5", "1", "1.0", "1.5", "5", "10.5", "3/3", "1/0")) is none
}

test "a threshold that isn't a plain decimal or fraction is refused" {
  expect as_fraction(each("", ".", "0.", "-0.05", "0,05", "5%", "1e-3", "1/", "/2", "1/2/3"))
    is none
  expect as_fraction(each(" 0.05", "0.05\n", "00.5", "0.0.5", "+1/2", "1 /2", "0.5/2", "0.٥"))
    is none
}

test "a tie meets the threshold, and the least excess doesn't" {
  expect is_met("0.05", 1, 20)
  expect is_met("1/3", 2, 6)
  expect not is_met("0.05", 500_000_000_000_000_001, 10_000_000_000_000_000_000)
  expect not is_met("0.33333333333333333333333333333", 1, 3)
}
