// A sentence on what to do next. It goes by the notebook, so it knows no more than the player.
import ./rules/bench { Bench }
import ./rules/notebook { Notebook }
import ./rules/play { Play }
import ./rules/resonance { Orbit, Place, orbit_text, place_text, suspects }
import ./rules/smudge { leads }
import ./rules/survey { Survey, certain_orbit_has_a_moon, look_alike }
import ./words

pub fn advice(survey: Survey, bench: Bench, smudges: [Place]) -> Text {
  if survey.stage() != :searching {
    return "Here's the whole ring, with a thread from each gap to the moon that cleared it."
  }

  (notes, can_scan) = (survey.notes, survey.scans_left() > 0)
  if bench.held_trial() is some(trial) {
    moon = "moon {words.letter(bench.held)}"
    return objection(notes, trial, moon)
      else support(notes, trial, moon, survey.moon_count(), can_scan)
  }

  if bench.gap is some(gap) {
    if suspects(gap).count(orbit => not notes.rules_out(orbit)) == 1 {
      return "Only one ratio is left for this gap. Pick it to try that moon."
    }

    return "Several moons could have cleared this gap. Pick a ratio, or a gold dot, to try one."
  }

  if not can_scan {
    return "With no scans left, you can only guess at an orbit, or give up."
  }

  if notes.scans.is_empty() {
    return "Unseen moons have cut gaps in this ring, too fine to see without a scan. Start with a dark smudge."
  }

  if leads(smudges, notes).is_empty() {
    return "A smudge that you haven't wholly scanned is hiding a second gap."
  }

  "Every moon still hiding shows through a smudge. Scan another."
}

fn objection(notes: Notebook, trial: Orbit, moon: Str) -> Text? {
  claim if result is some(said) { not said.ends_with("ready.") }

  if notes.has_missed(trial) {
    orbit = if notes.misses.has(trial) { "that orbit" } else { "nearly that orbit" }
    return "You've named {orbit} before, and nothing was there."
  }

  for prediction in notes.predictions(trial) {
    need = "On this orbit, {moon} would clear a gap at {place_text(prediction.place)} h"
    match prediction.finding {
      :solid => return "{need}, but the ring is solid. Try another orbit."
      :taken(_) => return "{need}, but that's a named moon's, and moons never share a gap."
      else => continue
    }
  }

  none
}

fn support(notes: Notebook, trial: Orbit, moon: Str, moon_count: Size, can_scan: Bool) -> Text {
  claim result.ends_with("ready.") == notes.is_certain(trial, moon_count)

  matches = notes.match_count(trial)
  can_check = can_scan and matches < notes.predictions(trial).size
  if matches == 0 {
    remedy = way_to_a_match(not notes.unexplained_gaps().is_empty(), can_scan)
    return "No gap that you've measured keeps time with {moon}. {remedy}"
  }

  agreement = "{matches.with_noun("gap keeps", "gaps keep")} time with {moon}"
  if notes.is_certain(trial, moon_count) { return "{agreement}. Name its orbit when you're ready." }

  if matches == 1 and can_check {
    return "If {moon} is real, there's a gap at each of its question marks too. Scan one to find out."
  }

  if notes.rival(trial) is some(rival) {
    return "That fits, but a moon at {orbit_text(rival)} h would clear the same {if matches == 1 { "gap" } else { "gaps" }}."
  }

  if can_check {
    return "{agreement}. Name its orbit, or check one more in case that's a coincidence."
  }

  caution = if can_scan {
    "Rule out one gap's other ratios to be sure."
  } else {
    "Naming it would be a bet."
  }

  "{agreement}, but other moons could have cleared them. {caution}"
}

table way_to_a_match(has_gap_to_explain: Bool, can_scan: Bool) -> Str {
  true  | true  => "Drag it along the chart until one does, or scan for more."
  true  | false => "Drag it along the chart until one does."
  false | true  => "Scan a smudge to find one."
  false | false => "With no scans left, naming it would be a guess."
}

// The advice never talks the player into a miss.
pub fn ready_orbit_finds_a_moon(edit play: Play, smudges: [Place]) -> Bool {
  claim result

  said = advice(play.survey, play.bench, smudges)
  if not said.ends_with("ready.") { return true }
  trial = play.bench.held_trial() else return false
  proof certain_orbit_has_a_moon(play.survey, trial)
  play.name_orbit() is some(:discovered(_))
}

pub proof fn advice_keeps_the_moons_secret(
  one: Survey,
  other: Survey,
  bench: Bench,
  smudges: [Place],
) {
  require look_alike(one, other)
  claim advice(one, bench, smudges) == advice(other, bench, smudges)
}
