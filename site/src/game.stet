// The game that's on the screen, and everything that a player can do to it.
import ./motion
import ./paint/scene { Scene }
import ./rules/dealer { Deal }
import ./rules/resonance { Place }
import ./rules/survey { Survey }
import ./words

const sweep_ms = 600.0

pub var sky = dealer.saturn
live dealt: Deal = dealer.deal(@sky)

pub var survey = Survey(@dealt.system, @sky.level.scan_limit)
pub var news = ""
var pointed_at: Place? = none
var sweep = 1.0

pub live can_scan = @survey.stage() == :searching and @survey.scans_left() > 0

pub live scene = Scene {
  seed: @sky.number,
  notes: @survey.notes,
  smudges: @dealt.smudges,
  aim: if @pointed_at is some(place) and @can_scan and not @survey.notes.has_scanned(place) {
    place
  } else {
    none
  },
  sweep: @sweep,
}

pub fn point_at(place: Place?) { @pointed_at = place }

// A press on a part that's been scanned never costs a scan, so a double click is harmless.
pub fn press_ring(place: Place) {
  if @survey.notes.has_scanned(place) {
    @news = words.scan_news(:already_scanned, place)
  } else {
    scan(place)
  }
}

pub fn scan(aim: Place) {
  outcome = @survey.scan(aim)
  @news = words.scan_news(outcome, aim)
  if outcome is :measured(_) { play_sweep() }
}

action play_sweep() {
  restart if running

  if motion.is_reduced() { return }
  @sweep = 0.0
  began = await Window.next_frame()
  while @sweep < 1.0 {
    now = await Window.next_frame()
    @sweep = min((now - began) / sweep_ms, 1.0)
  }
}
