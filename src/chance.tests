fn described(part: u64, whole: u64) -> Text { describe(Nat.from_u64(part), Nat.from_u64(whole)) }

test described {
  7, 7                => "1"
  1, 20               => "0.05"
  1, 16               => "0.0625"
  1, 3                => "just under 0.3334"
  500_001, 10_000_000 => "just under 0.05001"
  99_999, 100_000     => "just under 1"
  99_999, 1_000_000   => "just under 0.1"
  1, 1_000_000        => "0.000001"
  1, 10_000_000       => "1e-7"
  1, 3_000_000_000    => "just under 3.334e-10"
}

test "a chance too small for a float isn't shown as 0" {
  expect describe(Nat.from_u64(25), Nat.from_u64(10).pow(401)) == "2.5e-400"
}

test "what's shown is never below the chance, and within a thousandth of it" (a: u32, b: u32) {
  part = u64(min(a, b)) + 1
  whole = u64(max(a, b)) + 1
  shown = described(part, whole).trim_prefix("just under ").to_float() else panic("it's a number")
  chance = F64(part) / F64(whole)
  expect chance <= shown <= chance * 1.001
}
