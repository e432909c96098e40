// Why the numbering of the splits is that of an odometer.
part of splits

spec fn are_quotas(quotas: [Int]) -> Bool {
  every quota in quotas { quota >= 0 }
}

proof fn divides_in_turn(index: Int, first: Int, second: Int) {
  require index >= 0, first > 0, second > 0
  claim index / (first * second) == index / first / second
}

pub proof fn wheel_shows_its_zone(index: Int, quotas: [Int], zone: Int) {
  require index >= 0, are_quotas(quotas), 0 <= zone < quotas.size
  claim numbered(index, quotas)[zone] == index / count_for(quotas[..zone]) % (quotas[zone] + 1)

  if zone > 0 {
    wheel_shows_its_zone(index / (quotas[0] + 1), quotas[1..], zone - 1)
    divides_in_turn(index, quotas[0] + 1, count_for(quotas[1..][..zone - 1]))
  }
}

pub proof fn a_step_back_is_one_fewer(index: Int, quotas: [Int], zone: Int) {
  require index >= 0, are_quotas(quotas), 0 <= zone < quotas.size
  require numbered(index, quotas)[zone] > 0

  spec step = count_for(quotas[..zone])
  claim index >= step
  claim numbered(index - step, quotas) == one_fewer_in(numbered(index, quotas), zone)

  if zone > 0 {
    a_step_back_is_one_fewer(index / (quotas[0] + 1), quotas[1..], zone - 1)
  }
}

pub proof fn only_the_first_is_empty(index: Int, quotas: [Int]) {
  require 0 <= index < count_for(quotas), are_quotas(quotas)
  claim (numbered(index, quotas) == List.filled(quotas.size, 0)) == (index == 0)

  if quotas.size > 0 {
    only_the_first_is_empty(index / (quotas[0] + 1), quotas[1..])
  }
}

pub proof fn the_last_is_full(quotas: [Int]) {
  require are_quotas(quotas)
  claim numbered(count_for(quotas) - 1, quotas) == quotas

  if quotas.size > 0 { the_last_is_full(quotas[1..]) }
}
