// What's under the pointer on the chart.
import ./game
import ./paint/chart_layout { Ruler, dot_radius, ratio_row, ring_bottom, track, trial_radius }
import ./rules/bench { Placement }
import ./rules/resonance { Orbit, Place, suspects }

// A press this many pixels to either side of a moon or a mark is taken to be on it.
const grab_reach = 16.0

// A tap this many pixels from a suspect's dot is taken to be on it. A click has to be inside.
const tap_reach = 12.0

pub fn is_finger_or_pen(event: PointerEvent) -> Bool { event.touch or event.pen }

fn ruler_of(event: PointerEvent) -> Ruler { Ruler { width: event.width } }

// The marks below the ring count as part of it, so a press on a badge checks its prediction.
pub fn place_under(event: PointerEvent) -> Place? {
  if not (0.0 <= event.x <= event.width and 0.0 <= event.y <= ratio_row + 8.0) { return none }
  mark_under(event) else ruler_of(event).place_at(event.x)
}

// A mark is a prediction's badge or a smudge's arrow. It can be wider than a strip, so all of it
// stands for one place.
fn mark_under(event: PointerEvent) -> Place? {
  if event.y <= ring_bottom { return none }
  nearest = try marked_places().min_by(place => (place - ruler_of(event).place_at(event.x)).abs())
  if (ruler_of(event).x_of_lap(nearest) - event.x).abs() < grab_reach { nearest } else { none }
}

fn marked_places() -> List<Place> {
  if game.scene.is_untouched() { return game.scene.smudges }
  trial = game.bench.held_trial() else return []
  game.survey.notes.predictions(trial).map(prediction => prediction.place)
}

pub fn orbit_under(event: PointerEvent) -> Orbit { ruler_of(event).orbit_at(event.x) }

// What a press below the ring places if it stays still. The first of these that applies wins:
// 1. Inside a trial moon's hoop, it picks that moon up where it is.
// 2. On a suspect's dot, it puts the moon in hand on just that orbit.
// 3. Beside a trial moon, it picks that moon up where it is.
// On bare track it's none.
pub fn placement_under(event: PointerEvent) -> Placement? {
  nearby = trial_near(event)
  if nearby is some(moon) and is_within(event, trial_radius, moon.orbit) { return moon }
  if dot_under(event) is some(orbit) { return Placement { slot: game.bench.held, orbit } }
  nearby
}

// Which moon a drag from here moves. A dot has no say in that.
pub fn slot_to_drag(event: PointerEvent) -> Size { trial_near(event)?.slot else game.bench.held }

fn trial_near(event: PointerEvent) -> Placement? {
  var nearest: Placement? = none, reach = grab_reach
  for index, slot in game.bench.slots {
    :trial(orbit) = slot else continue
    distance = (ruler_of(event).x_of_orbit(orbit) - event.x).abs()
    if distance < reach {
      (nearest, reach) = (Placement { slot: index, orbit }, distance)
    }
  }

  nearest
}

fn dot_under(event: PointerEvent) -> Orbit? {
  reach = if is_finger_or_pen(event) { tap_reach } else { dot_radius }
  suspects(try game.bench.gap)
    .filter(orbit => is_within(event, reach, orbit))
    .min_by(orbit => (orbit - orbit_under(event)).abs())
}

// This goes by whole pixels, so the rim of a moon or a dot counts as part of it.
fn is_within(event: PointerEvent, reach: F64, orbit: Orbit) -> Bool {
  (ruler_of(event).x_of_orbit(orbit) - event.x).hypot(track - event.y).round() <= reach
}
