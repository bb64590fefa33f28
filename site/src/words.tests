import ./rules/dealer { SkyId, deal }
import ./rules/helpers { random_game, random_tour }
import ./rules/resonance { Ratio }
import ./rules/survey { Survey }

// The scans crowd round one smudge, so that they overlap.
test "a scan's news is true of its whole strip" (sky: SkyId, offsets: List<i8>) {
  dealt = deal(sky)
  var survey = Survey(dealt.system, sky.level.scan_limit)
  for offset in offsets {
    aim = Place.of(dealt.smudges[0] + 12 * Int(offset)) else continue
    gaps = dealt.system.gaps().filter(gap => Strip.around(aim).has(gap))
    new_gaps = gaps.filter(gap => not survey.notes.gaps.has(gap))
    outcome = survey.scan(aim)
    if outcome is not :measured(_) { continue }

    said = scan_news(outcome, aim, survey.notes)
    expect said.contains("only dust") == gaps.is_empty()
    expect said.starts_with("No ") == new_gaps.is_empty()
    expect new_gaps.all(gap => said.contains(place_text(gap)))
  }
}

// A plain model of a miss's line, as "What a miss got wrong" in README.md describes it.
fn expected_line(play: Play, moons: [Orbit], miss: Orbit) -> Text {
  start = "Missed at {orbit_text(miss)} h."
  for gap in play.survey.notes.gaps.sorted() {
    for tried in Ratio.all {
      // Both sides are in ticks, times the moon's laps.
      if (gap * tried.dust_laps - miss * 60 * tried.moon_laps).abs() <= 5 * 60 * tried.moon_laps {
        fits = "It fits the gap at {place_text(gap)} h by {tried.dust_laps}:{tried.moon_laps}"
        return "{start} {fits}, but {expected_cause(play, moons, gap, tried)}."
      }
    }
  }

  if not play.is_over() { return "{start} It fits no gap that you've measured." }
  var nearest = moons.min() else panic("a sky has a moon")
  for moon in moons.sorted() {
    if (moon - miss).abs() < (nearest - miss).abs() { nearest = moon }
  }

  "{start} The nearest moon is {expected_name(play, nearest)}, at {orbit_text(nearest)} h."
}

fn expected_cause(play: Play, moons: [Orbit], gap: Place, tried: Ratio) -> Text {
  for moon in moons {
    for ratio in Ratio.all {
      if gap * ratio.dust_laps != moon * 60 * ratio.moon_laps { continue }
      expect ratio != tried
      if not play.is_over() and not play.survey.notes.moons.has(moon) {
        return "a hidden moon clears that gap by another ratio"
      }

      return "that is {expected_name(play, moon)}'s {ratio.dust_laps}:{ratio.moon_laps} gap"
    }
  }

  panic("every gap has a moon")
}

fn expected_name(play: Play, moon: Orbit) -> Text {
  for index, slot in play.bench.slots {
    if slot is :named(orbit) | :overlooked(orbit, _) and orbit == moon {
      return names.moon(play.sky, index)
    }
  }

  panic("the moon has no card")
}

fn check_lines(moments: [Play]) {
  var moons_of = Map<SkyId, List<Orbit>>()
  for play in moments {
    if not moons_of.has(play.sky) { moons_of[play.sky] = deal(play.sky).system.moons }
    (moons, misses) = (moons_of[play.sky], play.survey.notes.misses)
    expect miss_lines(play) == misses.map(miss => expected_line(play, moons, miss))
  }
}

test "each miss's line is true of the sky's moons after every move" (sky: SkyId, seed: u32) {
  check_lines(random_game(sky, seed))
}

test "each miss's line is true on random tours, which come to every kind of line" {
  var lines = Set<Text>()
  for number in 1..=60 {
    moments = random_tour(number, 0)
    check_lines(moments)
    for line in moments.flat_map(miss_lines) { lines.add(line) }
  }

  for kind in ["but that is", "a hidden moon", "The nearest moon", "fits no gap"] {
    expect lines.any(line => line.contains(kind))
  }
}
