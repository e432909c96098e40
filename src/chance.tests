import decimal

fn described(part: u64, whole: u64) -> Text { describe(Nat.from_u64(part), Nat.from_u64(whole)) }

test described {
  7, 7                => "1"
  1, 20               => "0.05"
  1, 16               => "0.0625"
  1, 3                => "just under 0.3334"
  500_001, 10_000_000 => "just under 0.05001"
  99_999, 100_000     => "just under 1"
  99_999, 1_000_000   => "just under 0.1"
  1, 1_000_000        => "0.000001"
  1, 10_000_000       => "1e-7"
  1, 3_000_000_000    => "just under 3.334e-10"
}

test "a chance too small for a float isn't shown as 0" {
  expect describe(Nat.from_u64(25), Nat.from_u64(10).pow(401)) == "2.5e-400"
}

// Returns -1, 0 or 1 as `digits` / 10^`places` is below, at or above the chance.
fn compare_with(digits: Int, places: Int, part: Nat, whole: Nat) -> Int {
  Nat.from_u64(u64(digits)).mul(whole).compare(part.mul(Nat.from_u64(10).pow(places)))
}

// Reads the description back, and holds it to the rules in NOTES.md by exact arithmetic.
fn check_description(part: Nat, whole: Nat) {
  text = describe(part, whole)
  number = text.trim_prefix("just under ")
  (significant, scale) = (decimal.split(number) else panic("it's a number")).significant()
  expect 1 <= significant.size <= 4
  digits = significant.pad_end(4, '0').to_int() else panic("they're digits")
  places = 4 - significant.size - scale

  // It's the least number of four digits that isn't below the chance.
  expect compare_with(digits, places, part, whole) == Int(text.starts_with("just under "))
  (lower, lower_places) = if digits == 1000 { (9999, places + 1) } else { (digits - 1, places) }
  expect compare_with(lower, lower_places, part, whole) == -1

  expect number.contains("e") == (compare_with(digits, places, Nat.from_u64(1), million) < 0)
  expect not number.cut('e').0.ends_with("0") and not number.cut('e').0.ends_with(".")
}

const million = Nat.from_u64(1_000_000)

test "a chance is rounded up to four digits, and says so just when that changes it" (
  a: u32,
  b: u32,
  extra_zeros: u8,
) {
  part = Nat.from_u64(u64(min(a, b)) + 1)
  whole = Nat.from_u64(u64(max(a, b)) + 1)
  check_description(part, whole)
  check_description(part, whole.mul(Nat.from_u64(10).pow(extra_zeros)))
}

// Generated chances are seldom exact, or next to an exact one.
test "a chance is rounded up rightly at each short decimal, and a hair to either side of it" {
  hairs = Nat.from_u64(10).pow(30)
  digits = Nat.from_u64(each(1, 5, 10, 12, 625, 999, 1000, 1001, 9999, 10_001, 99_995))
  exact = digits.mul(hairs)
  one = Nat.from_u64(1)
  part = each(exact, exact.add(one), exact.checked_sub(one) else panic("it's above 0"))
  check_description(part, hairs.mul(Nat.from_u64(10).pow(each(5..14))))
}
