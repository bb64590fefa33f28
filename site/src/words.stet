// What the page says about the game.
import ./names
import ./rules/lesson { lesson }
import ./rules/notebook { Finding, Notebook }
import ./rules/play { Play }
import ./rules/resonance { Orbit, Place, orbit_text, place_text }
import ./rules/strip { Strip }
import ./rules/survey { ScanResult, Verdict }

pub fn scan_news(outcome: ScanResult, aim: Place, notes: Notebook) -> Text {
  covers_a_gap = notes.gaps.any(gap => Strip.around(aim).has(gap))
  match outcome {
    :measured([]) if covers_a_gap => "No new gap near {place_text(aim)} h."
    :measured([]) => "No gap near {place_text(aim)} h, only dust."
    :measured([gap]) => "A gap! Dust there would lap in {place_text(gap)} h."
    :measured(gaps) => "Gaps at {gaps.sorted().map(place_text).join(" h and ")} h!"
    :already_scanned => "You've already scanned there."
    :no_scans_left => "You have no scans left."
    :too_late => "The survey is over."
  }
}

pub fn verdict_news(verdict: Verdict, guess: Orbit, name: Str) -> Text {
  match verdict {
    :discovered(moon) => "There it is: {name}, with a lap of {orbit_text(moon)} h!"
    :missed => "No moon orbits at {orbit_text(guess)} h."
    :already_named => "You've already named that orbit."
    :too_late => "The survey is over."
  }
}

pub fn miss_lines(play: Play) -> List<Text> {
  play.survey.notes.misses.map(miss => "Missed at {orbit_text(miss)} h. {explanation(play, miss)}")
}

fn explanation(play: Play, miss: Orbit) -> Text {
  match lesson(play.survey, miss) {
    :wrong_ratio(fit, cause) => {
      truth = if cause is some(known) {
        "that is {card_name(play, known.moon)}'s {known.ratio.label()} gap"
      } else {
        "a hidden moon clears that gap by another ratio"
      }

      "It fits the gap at {place_text(fit.gap)} h by {fit.ratio.label()}, but {truth}."
    }
    :no_fit(some(moon)) => "The nearest moon is {card_name(play, moon)}, at {orbit_text(moon)} h."
    :no_fit(none) => "It fits no gap that you've measured."
  }
}

fn card_name(play: Play, moon: Orbit) -> Text {
  names.moon(play.sky, play.bench.slot_of(moon) else panic("a moon that's shown has a card"))
}

pub fn letter(slot_index: Size) -> Text { ["A", "B", "C", "D"][slot_index] }

pub table finding(found: Finding) -> Str {
  :unscanned  => "unseen"
  :matched(_) => "gap"
  :solid      => "no gap"
  :taken(_)   => "taken"
}

pub fn standing(trial: Orbit, notes: Notebook) -> Text {
  if notes.rules_out(trial) { return "Ruled out" }
  "{notes.match_count(trial)} of {notes.predictions(trial).size} gaps seen"
}
