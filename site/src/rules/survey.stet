// One game. The system is private to this file, so the rest of the page learns about it only by
// scanning, by naming an orbit, or once the game is over.
import ./notebook { Notebook, is_near, leeway }
import ./resonance { Orbit, Place, Ratio, clears, dust_lap, suspects }
import ./strip { Strip }
import ./system { System, gaps_keep_away, moons_keep_apart, resolution }

part proofs/certainty
part proofs/secrecy

// The survey is lost when this many wrong orbits have been named, here or earlier on its tour.
pub const miss_limit = 2

pub type Stage = searching | won | lost

pub type ScanResult = measured(gaps: List<Place>) | already_scanned | no_scans_left | too_late

pub type Verdict = discovered(Orbit) | missed | already_named | too_late

pub type Survey {
  system: System,
  pub readonly scan_limit: Size,
  pub readonly earlier_misses: Size,  // These were made at a tour's earlier stops.
  pub readonly notes: Notebook = Notebook {},
  has_given_up: Bool = false,
}
  claim @notes.scans.size <= @scan_limit
  // Nobody wins after a second miss.
  claim @earlier_misses + @notes.misses.size < 2
    or any moon in @system.moons { not @notes.moons.has(moon) }
  // Every gap that's shown has a moon behind it, and a scan overlooks none.
  claim every gap: Place {
    @notes.gaps.has(gap)
      == (@notes.has_scanned(gap) and any moon in @system.moons { clears(moon, gap) })
  }
  claim every moon in @notes.moons { @system.moons.has(moon) }
  claim @notes.moons.all_distinct(moon => moon)
  claim every miss in @notes.misses {
    every moon in @system.moons { not is_near(miss, moon) }
  }
  // The moons never move, the limit never grows, and nothing in the notebook is ever lost.
  claim every method {
    @system == old @system and @scan_limit == old @scan_limit and adds_to(old @notes, @notes)
  }
  claim every method { @earlier_misses == old @earlier_misses }
  // A game that's won or lost stays so, and its notebook is closed.
  claim every method {
    if old @stage() != :searching { @stage() == old @stage() and @notes == old @notes }
  }

spec fn adds_to(before: Notebook, after: Notebook) -> Bool {
  before.scans.is_prefix_of(after.scans)
    and before.gaps.is_prefix_of(after.gaps)
    and before.moons.is_prefix_of(after.moons)
    and before.misses.is_prefix_of(after.misses)
}

pub fn Survey.new(take system: System, scan_limit: Size, earlier_misses: Size = 0) -> Survey {
  require earlier_misses < miss_limit
  claim result.system == system and result.notes == Notebook {}
  claim result.scans_left() == scan_limit and result.stage() == :searching
  claim result.miss_count() == earlier_misses

  Survey { system, scan_limit, earlier_misses }
}

pub spec fn Survey.as_dealt(self) -> Survey {
  Survey { system: @system, scan_limit: @scan_limit, earlier_misses: @earlier_misses }
}

pub spec fn Survey.is_of(self, system: System) -> Bool { @system == system }

pub spec fn Survey.moons(self) -> [Orbit] { @system.moons }

pub fn Survey.moon_count(self) -> Size { @system.moons.size }

pub fn Survey.scans_left(self) -> Size { @scan_limit - @notes.scans.size }

pub fn Survey.miss_count(self) -> Int { @earlier_misses + @notes.misses.size }

pub fn Survey.stage(self) -> Stage {
  claim (result == :won) == every moon in @system.moons { @notes.moons.has(moon) }
  claim (result == :lost)
    == (result != :won and (@has_given_up or @earlier_misses + @notes.misses.size >= 2))

  if @system.moons.all(moon => @notes.moons.has(moon)) { return :won }
  if @has_given_up or @miss_count() >= miss_limit { :lost } else { :searching }
}

// The moons that were never named, which stay secret until the survey is over.
pub fn Survey.revealed_moons(self) -> List<Orbit> {
  claim if @stage() == :searching { result.is_empty() }
  claim if @stage() != :searching {
    every moon: Orbit {
      result.has(moon) == (@system.moons.has(moon) and not @notes.moons.has(moon))
    }
  }

  if @stage() == :searching { return [] }
  @system.moons.filter(moon => not @notes.moons.has(moon))
}

pub fn Survey.scan(edit self, aim: Place) -> ScanResult {
  // A scan costs exactly one, and a refused scan costs nothing.
  claim if result is :measured(_) {
    @scans_left() == old @scans_left() - 1 and @notes.has_scanned(aim)
  } else {
    identical(self, old self)
  }

  claim if old (@stage() == :searching and @scans_left() > 0 and not @notes.has_scanned(aim)) {
    result is :measured(_)
  }

  // Nobody pays twice for the same strip.
  claim if (old @notes.scans).has(Strip.around(aim)) { result is not :measured(_) }

  // It records the strip that was aimed at and the gaps that it reports, and nothing else changes.
  claim if result is :measured(gaps) {
    @notes.scans == old @notes.scans + [Strip.around(aim)] and @notes.gaps == old @notes.gaps + gaps
  }

  claim @notes.moons == old @notes.moons and @notes.misses == old @notes.misses
  claim @has_given_up == old @has_given_up

  // It reports just the new gaps in that strip, once each and from the inside out.
  claim if result is :measured(gaps) {
    every gap: Place {
      gaps.has(gap)
        == (Strip.around(aim).has(gap) and @system.has_gap(gap) and not (old @notes.gaps).has(gap))
    }
  }

  claim if result is :measured(gaps) { gaps.strictly_sorted((inner, outer) => inner < outer) }

  // A refusal gives a true reason.
  claim (result == :too_late) == (old @stage() != :searching)
  claim if result == :no_scans_left { @scans_left() == 0 }
  claim if result == :already_scanned {
    every place: Place {
      if Strip.around(aim).has(place) { @notes.has_scanned(place) }
    }
  }

  strip = Strip.around(aim)
  if @stage() != :searching { return :too_late }
  if strip.is_covered_by(@notes.scans) { return :already_scanned }
  if @scans_left() == 0 { return :no_scans_left }

  // The system lists its gaps moon by moon, and that order would hint at who cleared them.
  new_gaps = @system.gaps().filter(gap => strip.has(gap) and not @notes.gaps.has(gap)).sorted()
  @notes.scans.push(strip)
  @notes.gaps.extend(new_gaps)
  :measured(new_gaps)
}

pub fn Survey.name_orbit(edit self, guess: Orbit) -> Verdict {
  // A right answer is always accepted, and a wrong one never is.
  claim (result is :discovered(_))
    == old (@stage() == :searching
      and any moon in @system.moons { (guess - moon).abs() <= 5 and not @notes.moons.has(moon) })
  claim if result is :discovered(moon) {
    is_near(guess, moon) and @notes.moons == old @notes.moons + [moon]
  } else {
    @notes.moons == old @notes.moons
  }

  // Each wrong orbit counts as one miss, and nothing else does.
  claim (result == :missed)
    == old (@stage() == :searching
      and not @notes.misses.has(guess)
      and every moon in @system.moons { (guess - moon).abs() > 5 })
  claim if result == :missed {
    @notes.misses == old @notes.misses + [guess]
  } else {
    @notes.misses == old @notes.misses
  }

  claim (result == :too_late) == (old @stage() != :searching)
  claim @notes.scans == old @notes.scans and @notes.gaps == old @notes.gaps
  claim @has_given_up == old @has_given_up

  if @stage() != :searching { return :too_late }
  if @system.moons.first_where(moon => is_near(guess, moon) and not @notes.moons.has(moon))
      is some(moon) {
    @notes.moons.push(moon)
    return :discovered(moon)
  }

  if @notes.misses.has(guess) or @notes.moons.any(moon => is_near(guess, moon)) {
    return :already_named
  }

  @notes.misses.push(guess)
  :missed
}

pub fn Survey.give_up(edit self) {
  claim @stage() == if old @stage() == :won { Stage.won } else { Stage.lost }
  claim @notes == old @notes

  @has_given_up = true
}

// The notebook never talks a player out of a right answer.
pub proof fn right_orbit_is_never_ruled_out(survey: Survey, moon: Orbit, trial: Orbit) {
  require survey.system.moons.has(moon) and not survey.notes.moons.has(moon)
  require is_near(trial, moon)
  claim not survey.notes.rules_out(trial)

  prove every ratio: Ratio {
    survey.notes.finding(trial, ratio) is not some(:solid | :taken(_))
  } by {
    prediction_holds(survey, moon, trial, ratio)
  }

  prove every ratio: Ratio {
    if survey.notes.finding(trial, ratio) is some(:matched(gap)) { gap == dust_lap(moon, ratio) }
  } by {
    match_is_the_moons_own(survey, moon, trial, ratio)
  }
}

proof fn match_is_the_moons_own(survey: Survey, moon: Orbit, trial: Orbit, ratio: Ratio) {
  require survey.system.moons.has(moon) and is_near(trial, moon)
  claim if survey.notes.finding(trial, ratio) is some(:matched(gap)) {
    gap == dust_lap(moon, ratio)
  }

  if survey.notes.finding(trial, ratio) is some(:matched(gap)) {
    prove (gap - dust_lap(moon, ratio)).abs() < resolution
  }
}

proof fn prediction_holds(survey: Survey, moon: Orbit, trial: Orbit, ratio: Ratio) {
  require survey.system.moons.has(moon) and not survey.notes.moons.has(moon)
  require is_near(trial, moon)
  claim survey.notes.finding(trial, ratio) is not some(:solid)
  claim survey.notes.finding(trial, ratio) is not some(:taken(_))

  // The real gap lies within the leeway, and no other moon's gap comes that close to it.
  spec expected = leeway(trial, ratio)
  prove expected.has(dust_lap(moon, ratio))
  prove every gap: Place {
    if expected.has(gap) { (gap - dust_lap(moon, ratio)).abs() < resolution }
  }

  prove every other in survey.notes.moons {
    every gap: Place {
      if expected.has(gap) { not clears(other, gap) }
    }
  } by {
    gaps_keep_away(survey.system, other, moon, ratio)
  }

  if Place.of(dust_lap(moon, ratio)) is some(gap) { prove clears(moon, gap) }
}
