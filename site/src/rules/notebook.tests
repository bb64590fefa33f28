import ./resonance { place_text, ticks_per_hour }

const eight_hours = 8 * ticks_per_hour
const twelve_hours = 12 * ticks_per_hour

test "a trial moon predicts a gap for each ratio that falls in the ring" {
  predictions = Notebook {}.predictions(3000)
  expect predictions.map(p => "{p.ratio.label()} {place_text(p.place)}")
    == ["3:1 10.00", "5:2 12.00", "2:1 15.00"]
  expect predictions.all(p => p.finding == :unscanned)
}

test "one gap supports several trial moons, until a second scan tells them apart" {
  var notes = Notebook { scans: [Strip.around(twelve_hours)], gaps: [twelve_hours] }
  expect notes.match_count(2400) == 1 and notes.match_count(3000) == 1
  expect not notes.rules_out(2400) and not notes.rules_out(3000)

  notes.scans.push(Strip.around(eight_hours))
  expect notes.finding(2400, :three_to_one) == some(:solid)
  expect notes.rules_out(2400) and not notes.rules_out(3000)
}

test "a gap matches a trial moon that's 0.05 hours off, and no more" {
  notes = Notebook { scans: [Strip.around(twelve_hours)], gaps: [twelve_hours] }
  expect [2994, 2995, 3005, 3006].map(trial => notes.match_count(trial)) == [0, 1, 1, 0]
}

test "a named moon's gap counts against any other moon" {
  notes = Notebook { scans: [Strip.around(twelve_hours)], gaps: [twelve_hours], moons: [2400] }
  expect notes.finding(3000, :five_to_two) == some(:taken(2400))
  expect notes.rules_out(3000) and notes.unexplained_gaps().is_empty()
}

test "two scans cover a prediction between them only if they meet" {
  left = Strip { from: 71_000, to: 72_000 }
  touching = Notebook { scans: [Strip { from: 72_001, to: 73_000 }, left] }
  apart = Notebook { scans: [Strip { from: 72_002, to: 73_000 }, left] }
  expect touching.finding(2400, :two_to_one) == some(:solid)
  expect apart.finding(2400, :two_to_one) == some(:unscanned)
}

test "a prediction on the very edge of the ring isn't held against a moon" {
  notes = Notebook { scans: [Strip.around(outer_edge)] }
  expect notes.finding(3200, :two_to_one) is none
  expect notes.finding(3195, :two_to_one) == some(:solid)
}

expect Strip.around(60_000) == Strip { from: 59_100, to: 60_900 }
