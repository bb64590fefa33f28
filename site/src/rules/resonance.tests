test "Mimas clears five gaps, and the one at half its lap is the Cassini Division" {
  expect gaps_of(2262).map(place_text) == ["7.54", "9.05", "11.31", "13.57", "15.08"]
}

test "a rhythm that falls outside the ring clears nothing" {
  expect gaps_of(1700).map(place_text) == ["8.50", "10.20", "11.33"]
  expect gaps_of(3800).map(place_text) == ["12.67", "15.20"]
}

test "a gap's suspects are the orbits where a moon can be" {
  expect suspects(12 * ticks_per_hour) == [3600, 3000, 2400, 2000, 1800]
  expect suspects(inner_edge) == [2100, 1750]
  expect suspects(outer_edge) == [3200, 2667, 2400]
}

expect Ratio.all.map(ratio => ratio.label()) == ["3:1", "5:2", "2:1", "5:3", "3:2"]
expect orbit_text(2005) == "20.05"
