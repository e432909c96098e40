// A split says how many stressed plots have been placed in each zone, from none up to its quota.
// The splits are numbered like the readings of an odometer that has a wheel for each zone, and
// whose first wheel turns fastest.
part proofs/splits

// Add one to each quota, and multiply those.
pub spec fn count_for(quotas: [Int]) -> Int {
  claim result >= 1

  quota = quotas.first() else return 1
  (max(quota, 0) + 1) * count_for(quotas[1..])
}

pub spec fn numbered(index: Int, quotas: [Int]) -> [Int] {
  claim result.size == quotas.size

  quota = quotas.first() else return []
  [index % (max(quota, 0) + 1)] + numbered(index / (max(quota, 0) + 1), quotas[1..])
}

pub spec fn one_fewer_in(split: [Int], zone: Int) -> [Int] {
  if 0 <= zone < split.size { split.with_item_at(zone, split[zone] - 1) } else { split }
}

// Returns how many splits there are, or none if that's too many for an Int.
pub fn count(quotas: [Size]) -> Int? {
  claim if result is some(splits) {
    splits == count_for(quotas)
  } else {
    count_for(quotas) > Int.max_value()
  }

  var splits = 1
  for at, quota in reverse quotas {
    invariant splits == count_for(quotas[at..])

    splits = try splits.checked_mul(quota + 1)
  }

  splits
}

// One zone's part in the numbering. A split with one more plot in that zone is `step` further on.
pub data Wheel { step: Int where it > 0, quota: Size }

pub spec fn Wheel.is_of(self, quotas: [Int], zone: Int) -> Bool {
  0 <= zone < quotas.size and @step == count_for(quotas[..zone]) and @quota == quotas[zone]
}

pub fn wheel(quotas: [Size], zone: Size) -> Wheel {
  require zone < quotas.size
  claim result.is_of(quotas, zone)

  step = count(quotas[..zone]) else panic("there are few enough splits to number")
  Wheel { step, quota: quotas[zone] }
}

// Returns how many plots the split with this number has placed in the wheel's zone.
pub fn Wheel.placed(self, index: Size) -> Size { index / @step % (@quota + 1) }
