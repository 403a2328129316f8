expect round_day(62, 6) == 60
expect round_day(63, 6) == 66
expect round_day(7, 15) == 0
expect round_day(8, 15) == 15

test "three small jobs aren't each rounded up" {
  expect round_clients([8, 8, 8], 15) == [15, 15, 0]
}

test "three small jobs aren't each rounded away" {
  expect round_clients([5, 7, 6], 15) == [0, 15, 0]
}

test "a total that's already round stays as it is" {
  expect round_clients([30, 0, 29], 15) == [30, 0, 30]
}

test "a day with no work has no totals" { expect round_clients([], 6).is_empty() }

test "a unit of one minute changes nothing" (minutes: List<u8>) {
  expect round_clients(minutes.map(n => Size(n)), 1) == minutes.map(n => Int(n))
}
