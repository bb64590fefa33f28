import test_tabs
import ./helpers {
  check_prediction, give_up, name_orbit, open_sky, press_ring, press_track, scan_smudge,
  struck_tiles, text_of, try_ratio,
}
import ./rules/dealer { Deal, Level, SkyId, deal }
import ./rules/helpers as games { random_game }
import ./rules/play { Play }
import ./rules/record { Record }
import ./rules/resonance { gaps_of }
import ./rules/smudge { is_resolved }
import ./rules/strip { Strip }

test "the advice leads a newcomer past Saturn's two false moons to Mimas" with test_tabs {
  tab = open_sky()
  expect text_of(tab, "#advice").ends_with("Start with a dark smudge.")
  press_ring(tab, 12.5)
  expect text_of(tab, "#advice").ends_with("Scan another.")
  press_ring(tab, 11.3)
  expect text_of(tab, "#advice").starts_with("Several moons could have cleared this gap.")
  try_ratio(tab, "5:3")
  expect text_of(tab, "#advice")
    .contains("moon A would clear a gap at 12.57 h, but the ring is solid")
  try_ratio(tab, "3:1")
  expect text_of(tab, "#advice").starts_with("If moon A is real")
  check_prediction(tab, "13.57")
  expect text_of(tab, "#advice") == "That fits, but a moon at 22.62 h would clear the same gaps."
  try_ratio(tab, "2:1")
  expect text_of(tab, "#advice") == "That fits, but a moon at 33.93 h would clear the same gaps."
  check_prediction(tab, "7.54")
  expect text_of(tab, "#advice").starts_with("3 gaps keep time with moon A.")
}

// This sky's moons are at 22.43 and 29.47 hours.
test "the advice follows the moon in hand, and goes on after one is named" with test_tabs {
  tab = open_sky("/?sky=duet-1")
  scan_smudge(tab, "7.47")
  try_ratio(tab, "3:1")
  check_prediction(tab, "8.97")
  expect text_of(tab, "#advice")
    == "2 gaps keep time with moon A. Name its orbit, or check one more in case that's a coincidence."
  press_ring(tab, 9.82)
  try_ratio(tab, "3:1")
  expect text_of(tab, "#advice").starts_with("If moon B is real")
  for hours in ["11.79", "14.74"] { check_prediction(tab, hours) }
  expect text_of(tab, "#advice")
    == "3 gaps keep time with moon B, but other moons could have cleared them. Rule out one gap's other ratios to be sure."
  tab.click("Name this orbit")

  // The scan at 14.74 hours also caught A's gap at 14.95, and now no other moon is hiding.
  expect text_of(tab, "#advice")
    == "3 gaps keep time with moon A. Name its orbit when you're ready."
  tab.click("Name this orbit")
  expect text_of(tab, "#advice").starts_with("Here's the whole ring")
}

test "after a miss, the advice goes back to the gap and remembers the orbit" with test_tabs {
  tab = open_sky()
  press_ring(tab, 11.3)
  try_ratio(tab, "3:1")
  tab.click("Name this orbit")
  expect text_of(tab, "#advice").starts_with("Several moons could have cleared this gap.")
  try_ratio(tab, "3:1")
  expect text_of(tab, "#advice") == "You've named that orbit before, and nothing was there."
  give_up(tab)
  expect text_of(tab, "#advice").starts_with("Here's the whole ring")
}

test "a miss just beside a gap's suspect rules that suspect out" with test_tabs {
  tab = open_sky()
  press_ring(tab, 11.3)
  try_ratio(tab, "3:1")
  check_prediction(tab, "13.57")
  tab.press(".")
  tab.click("Name this orbit")
  try_ratio(tab, "3:1")
  expect text_of(tab, "#advice") == "You've named nearly that orbit before, and nothing was there."
  expect tab.is_disabled("Name this orbit")
  try_ratio(tab, "2:1")
  expect text_of(tab, "#advice").starts_with("2 gaps keep time with moon A.")
}

test "a trial moon that needs a named moon's gap is turned down" with test_tabs {
  tab = open_sky("/?sky=duet-1")
  press_ring(tab, 7.47)
  try_ratio(tab, "3:1")
  tab.click("Name this orbit")
  press_track(tab, 18.69)
  expect text_of(tab, "#advice")
    == "On this orbit, moon B would clear a gap at 7.48 h, but that's a named moon's, and moons never share a gap."
  expect text_of(tab, "#predictions .refuted") == "5:2 7.48 taken"
  expect tab.is_disabled("Name this orbit")
}

test "with no scans left, the advice doesn't ask for one" with test_tabs {
  tab = open_sky()
  for hours in [11.3, 8.0, 10.0, 12.0, 13.0, 15.6] { press_ring(tab, hours) }
  press_track(tab, 37.0)
  no_match = "No gap that you've measured keeps time with moon A."
  expect text_of(tab, "#advice")
    == "{no_match} Drag it along the chart until one does, or scan for more."
  press_ring(tab, 8.5)
  expect text_of(tab, "#advice") == "{no_match} Drag it along the chart until one does."
  try_ratio(tab, "2:1")
  expect text_of(tab, "#advice") == "That fits, but a moon at 33.93 h would clear the same gap."
}

test "with no gap to explain, the advice doesn't ask for a drag" with test_tabs {
  tab = open_sky()
  for hours in [8.0, 8.5, 10.0, 10.5, 12.0, 13.0, 15.6] { press_ring(tab, hours) }
  expect text_of(tab, "#advice")
    == "With no scans left, you can only guess at an orbit, or give up."
  press_track(tab, 37.0)
  no_match = "No gap that you've measured keeps time with moon A."
  expect text_of(tab, "#advice") == "{no_match} With no scans left, naming it would be a guess."
  tab.visit("/?sky=duet-1")
  press_track(tab, 37.0)
  expect text_of(tab, "#advice") == "{no_match} Scan a smudge to find one."
}

// This sky's moons are at 18.00 and 36.72 hours, and the first shows only beside the second's gap.
test "the advice points out a moon that hides behind a named moon's gap" with test_tabs {
  tab = open_sky("/?sky=duet-6")
  name_orbit(tab, 36.72)
  scan_smudge(tab, "11.47")
  expect text_of(tab, "#advice") == "Every moon still hiding shows through a smudge. Scan another."
  expect text_of(tab, "#smudges .lead") == "13.93"
  scan_smudge(tab, "13.93")
  expect text_of(tab, "#advice")
    == "A smudge that you haven't wholly scanned is hiding a second gap."
  scan_smudge(tab, "12.08")
  expect text_of(tab, "#news") == "Gaps at 12.00 h and 12.24 h!"
  expect text_of(tab, "#question") == "Which rhythm cleared 12.00 h? Try moon B at:"
}

// The gaps at 12.03 and 14.44 hours belong to different moons, and no moon is at 36.10.
test "the advice doesn't vouch for a false moon that matches all its predictions" with test_tabs {
  tab = open_sky("/?sky=quartet-14")
  for hours in ["8.11", "14.42"] { scan_smudge(tab, hours) }
  try_ratio(tab, "5:2")
  check_prediction(tab, "12.03")
  doubt = "2 gaps keep time with moon A, but other moons could have cleared them."
  expect text_of(tab, "#advice") == "{doubt} Rule out one gap's other ratios to be sure."
  expect not tab.is_disabled("Name this orbit")
  expect struck_tiles(tab) == ["5:3 24.07 h ruled out"]

  for hours in [7.1, 7.4, 7.7, 8.5, 8.8, 9.1, 9.9, 10.3, 10.7, 11.1, 13.0] {
    press_ring(tab, hours)
  }

  tab.click("Study the gap at 14.44 h")
  expect text_of(tab, "#advice") == "{doubt} Naming it would be a bet."
  tab.click("Name this orbit")
  expect text_of(tab, "#news") == "No moon orbits at 36.10 h."
}

test "one gap is enough once its other ratios are ruled out" with test_tabs {
  tab = open_sky("/?sky=duet-1")
  scan_smudge(tab, "7.47")
  try_ratio(tab, "5:2")
  check_prediction(tab, "9.35")
  try_ratio(tab, "3:1")
  expect text_of(tab, "#advice")
    == "1 gap keeps time with moon A. Name its orbit when you're ready."
}

test "the advice says when a gap has only one ratio left" with test_tabs {
  tab = open_sky("/?sky=duet-1")
  scan_smudge(tab, "7.47")
  expect text_of(tab, "#advice").starts_with("Several moons could have cleared this gap.")
  try_ratio(tab, "5:2")
  tab.click("Name this orbit")
  expect text_of(tab, "#advice") == "Only one ratio is left for this gap. Pick it to try that moon."
}

test "the last moon needs no more scans once it has no rival" with test_tabs {
  tab = open_sky()
  scan_smudge(tab, "11.30")
  try_ratio(tab, "2:1")
  check_prediction(tab, "9.05")
  expect text_of(tab, "#advice")
    == "2 gaps keep time with moon A. Name its orbit when you're ready."
}

// The advice can't see the moons. This can, and checks whatever it states as a fact.
fn check_truth(play: Play, dealt: Deal) {
  said = advice(play.survey, play.bench, dealt.smudges)
  expect said.starts_with("Here's the whole ring") == play.is_over()
  if said.contains("no scans left") { expect play.survey.scans_left() == 0 }
  if ["Scan ", "scan for", "check one", "Start with"].any(request => said.contains(request)) {
    expect play.survey.scans_left() > 0
  }

  notes = play.survey.notes
  hidden = dealt.system.moons.filter(moon => not notes.moons.has(moon))
  is_ready = said.ends_with("Name its orbit when you're ready.")
  expect is_ready
    == (play.bench.held_trial() is some(held) and is_beyond_doubt(held, notes, hidden.size))
  if is_ready {
    var obedient = copy play
    expect obedient.name_orbit() is some(:discovered(_))
  }

  standing = (play.bench.gap.map(suspects) else []).filter(orbit => not notes.rules_out(orbit))
  has_no_trial = play.bench.held_trial() is none
  expect said.starts_with("Only one ratio") == (has_no_trial and standing.size == 1)
  expect said.starts_with("Several moons") == (has_no_trial and standing.size > 1)
  if said.starts_with("Only one ratio") { expect hidden.has(standing[0]) }

  if play.bench.held_trial() is some(trial) {
    check_trial_advice(said, trial, notes, hidden)
    if said.contains("Name its orbit") { expect play.bench.can_name(play.survey.notes) }
  } else {
    check_smudge_advice(said, dealt.smudges, notes, hidden)
  }
}

// A gap's suspects are well over an hour apart, so the far ones are those by its other ratios.
fn is_beyond_doubt(trial: Orbit, notes: Notebook, moons_hiding: Size) -> Bool {
  matched =
    notes.gaps.filter(gap => notes.predictions(trial).any(it => it.finding == :matched(gap)))
  if notes.rules_out(trial) or matched.is_empty() { return false }
  for gap in matched {
    others = suspects(gap).filter(other => (other - trial).abs() > 100)
    if others.all(other => notes.rules_out(other)) { return true }
  }

  moons_hiding == 1 and notes.rival(trial) is none
}

fn check_trial_advice(said: Str, trial: Orbit, notes: Notebook, hidden: [Orbit]) {
  is_right = hidden.any(moon => (moon - trial).abs() <= 5)
  objects = said.starts_with("On this orbit") or said.starts_with("You've named")
  expect objects == notes.rules_out(trial) and not (objects and is_right)
  if said.contains("Scan one") or said.contains("check one more") {
    expect notes.predictions(trial).any(prediction => prediction.finding == :unscanned)
  }

  // One gap is only enough when its other suspects have all been ruled out.
  if said.starts_with("1 gap keeps") { expect is_right and said.ends_with("ready.") }
}

fn check_smudge_advice(said: Str, smudges: [Place], notes: Notebook, hidden: [Orbit]) {
  on_offer = smudges.filter(smudge => not is_resolved(smudge, notes)).map(Strip.around)
  known_gaps = notes.gaps + notes.moons.flat_map(gaps_of)
  for moon in hidden {
    unseen = gaps_of(moon).filter(gap => not notes.gaps.has(gap))
    finders = on_offer.filter(strip => unseen.any(gap => strip.has(gap)))
    if said.contains("shows through a smudge") { expect not finders.is_empty() }
    if said.contains("hiding a second gap") {
      expect finders.any(strip => known_gaps.any(gap => strip.has(gap)))
    }
  }
}

test "the advice is true at every moment of a random game" (sky: SkyId, seed: u32) {
  dealt = deal(sky)
  for play in random_game(sky, seed) { check_truth(play, dealt) }
}

// Random games seldom follow a false moon to its last question mark.
test "the advice is true as each suspect of each gap has its predictions checked" {
  set_time_limit(2m)
  level = each(Level.all)
  for number in 0..100 {
    sky = SkyId { level, number }
    dealt = deal(sky)
    for gap in dealt.system.gaps() {
      for trial in suspects(gap) {
        var play =
          Play.restore_sky(Record { sky, steps: [:scanned(gap)], trials: [trial] }, dealt.system)
        for prediction in play.survey.notes.predictions(trial) {
          _ = play.scan(prediction.place)
          check_truth(play, dealt)
        }
      }
    }
  }
}

// Random games seldom get this advice, so this names all but one moon, and scans every lead.
test "when the advice says that a smudge hides a second gap, one does" {
  level = each(Level.duet, Level.trio, Level.quartet)
  var times_said = 0
  for number in 0..2000 {
    sky = SkyId { level, number }
    dealt = deal(sky)
    for last in dealt.system.moons {
      var play = Play.restore_sky(Record { sky }, dealt.system)
      for moon in dealt.system.moons.filter(other => other != last) {
        play.place_trial(moon)
        _ = play.name_orbit()
      }

      for lead in leads(dealt.smudges, play.survey.notes) { _ = play.scan(lead) }
      check_truth(play, dealt)
      if advice(play.survey, play.bench, dealt.smudges).contains("second gap") { times_said += 1 }
    }
  }

  expect times_said >= 5
}
