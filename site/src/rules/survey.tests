import ./resonance { ticks_per_hundredth }

// The first moon's gaps are at 8.50, 10.20 and 11.33 hours, and the second's at 12.67 and 15.20.
fn two_moons(scan_limit: Size = 5) -> Survey {
  Survey(System.of([1700, 3800]) else panic("those moons are far apart"), scan_limit)
}

fn at(hundredths: Int) -> Place { hundredths * ticks_per_hundredth }

test "a scan measures the gaps in its strip, and no others" {
  var survey = two_moons()
  expect survey.scan(at(860)) == :measured([at(850)])
  expect survey.scan(at(1000)) == :measured([])
  expect survey.notes.gaps == [at(850)] and survey.scans_left() == 3
}

test "overlapping scans don't count a gap twice, and a repeated one is free" {
  var survey = two_moons()
  _ = survey.scan(at(860))
  expect survey.scan(at(845)) == :measured([])
  expect survey.scan(at(860)) == :already_scanned
  expect survey.scan(at(852)) == :already_scanned
  expect survey.notes.gaps.size == 1 and survey.scans_left() == 3
}

test "orbits can still be named when the scans have run out" {
  var survey = two_moons(scan_limit: 1)
  _ = survey.scan(at(850))
  expect survey.scan(at(1020)) == :no_scans_left
  expect survey.name_orbit(1705) == :discovered(1700)
  expect survey.stage() == :searching
  expect survey.name_orbit(3800) == :discovered(3800)
  expect survey.stage() == :won
}

test "the second wrong orbit loses, but repeating an orbit doesn't count" {
  var survey = two_moons()
  expect survey.name_orbit(1706) == :missed
  expect survey.name_orbit(1706) == :already_named
  expect survey.name_orbit(1700) == :discovered(1700)
  expect survey.name_orbit(1701) == :already_named
  expect survey.stage() == :searching
  expect survey.name_orbit(2000) == :missed
  expect survey.stage() == :lost and survey.revealed_moons() == [3800]
}

test "after a miss at an earlier stop, the first wrong orbit loses" {
  var survey = Survey(two_moons().system, 5, earlier_misses: 1)
  expect survey.name_orbit(1700) == :discovered(1700) and survey.stage() == :searching
  expect survey.name_orbit(2000) == :missed
  expect survey.stage() == :lost and survey.revealed_moons() == [3800]
}

test "nothing more can be done after giving up" {
  var survey = two_moons()
  survey.give_up()
  expect survey.revealed_moons() == [1700, 3800]
  expect survey.scan(at(850)) == :too_late
  expect survey.name_orbit(1700) == :too_late
}

test "two gaps in one strip come from the inside out, whichever moon was dealt first" {
  (first, second) = each((1800, 3660), (3660, 1800))
  var survey = Survey(System.of([first, second]) else panic("their gaps are 0.2 hours apart"), 1)
  expect survey.scan(at(1210)) == :measured([at(1200), at(1220)])
}
