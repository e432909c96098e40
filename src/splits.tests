test "the splits are counted without overflow" {
  expect count([]) == 1
  expect count([10, 0, 10, 10, 10]) == 14_641
  expect count(List.filled(26, Size(5))) is none
}

type Quota = Int where 0 <= it <= 3

test "each split has one number, a step after the split with one plot fewer" (drawn: [Quota; 4]) {
  quotas = drawn.map(quota => Size(quota))
  wheels = List.filled_by(quotas.size, zone => wheel(quotas, zone))
  total = count(quotas) else panic("the quotas are small")
  listed = List.filled_by(total, index => wheels.map(turning => turning.placed(index)))
  expect Set.of(listed).size == total and listed[0] == [0, 0, 0, 0] and listed[total - 1] == quotas
  for index, split in listed {
    for zone, placed in split {
      if placed == 0 { continue }
      var fewer = copy split
      fewer[zone] -= 1
      expect listed[index - wheels[zone].step] == fewer
    }
  }
}
