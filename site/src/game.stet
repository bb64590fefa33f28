// The game that's on the screen, and everything that a player can do to it.
import ./motion
import ./paint/scene { Scene }
import ./rules/bench { Bench }
import ./rules/dealer { Deal }
import ./rules/resonance { Orbit, Place, Ratio, suspect }
import ./rules/strip { Strip }
import ./rules/survey { Survey }
import ./words

const sweep_ms = 600.0

pub var sky = dealer.saturn
live dealt: Deal = dealer.deal(@sky)

pub var survey = Survey(@dealt.system, @sky.level.scan_limit)
pub var bench = Bench(@survey.moon_count())
pub var news = ""
var pointed_at: Place? = none
var sweep = 1.0

pub live can_scan = @survey.stage() == :searching and @survey.scans_left() > 0

pub live scene = Scene {
  seed: @sky.number,
  notes: @survey.notes,
  bench: @bench,
  smudges: @dealt.smudges,
  aim: if @pointed_at is some(place) and @can_scan and not @survey.notes.has_scanned(place) {
    place
  } else {
    none
  },
  sweep: @sweep,
}

pub fn point_at(place: Place?) { @pointed_at = place }

// A press on a part that's been scanned never costs a scan, so a double click is harmless.
pub fn press_ring(place: Place) {
  if not @survey.notes.has_scanned(place) { return scan(place) }

  nearby = @survey.notes.gaps.filter(gap => Strip.around(place).has(gap))
  if nearby.min_by(gap => (gap - place).abs()) is some(gap) {
    study(gap)
  } else {
    @news = words.scan_news(:already_scanned, place)
  }
}

pub fn scan(aim: Place) {
  outcome = @survey.scan(aim)
  @news = words.scan_news(outcome, aim)
  :measured(gaps) = outcome else return
  if gaps.first() is some(gap) { @bench.notice(gap, Strip.around(aim), @survey.notes) }
  play_sweep()
}

pub fn study(gap: Place) {
  @bench.study(gap, @survey.notes)
  @news = ""
}

pub fn hold(index: Size) {
  @bench.hold(index)
  @news = ""
}

pub fn place_trial(orbit: Orbit) {
  @bench.place(orbit)
  @news = ""
}

pub fn remove_trial() { @bench.remove_trial() }

// Puts the moon in hand where it would clear the gap being studied by this ratio.
pub fn try_ratio(ratio: Ratio) {
  gap = @bench.gap else return
  if suspect(gap, ratio) is some(orbit) { place_trial(orbit) }
}

action play_sweep() {
  restart if running

  if motion.is_reduced() { return }
  @sweep = 0.0
  began = await Window.next_frame()
  while @sweep < 1.0 {
    now = await Window.next_frame()
    @sweep = min((now - began) / sweep_ms, 1.0)
  }
}
