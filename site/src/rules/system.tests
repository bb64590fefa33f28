import ./resonance { place_text }

test "a system has the gaps of all its moons" {
  system = System.of([1700, 3800]) else panic("those moons are far apart")
  expect system.gaps().map(place_text) == ["8.50", "10.20", "11.33", "12.67", "15.20"]
}

test "moons that share a gap are refused" {
  // 12 hours is 3:2 with the first and 3:1 with the second.
  expect System.of([1800, 3600]) is none
}

test "gaps have to be 0.2 hours apart" {
  expect System.of([1800, 3659]) is none
  expect System.of([1800, 3660]) is not none
}

test "a system needs a moon, and can't have the same one twice" {
  expect System.of([]) is none
  expect System.of([2262, 2262]) is none
}
