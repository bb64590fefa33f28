// The chart, on which the ring is scanned and trial moons are dragged.
import browser
import ./clicks { is_deliberate, is_second_half }
import ./game
import ./paint/canvas { Canvas, Frame, Pen }
import ./paint/chart_layout { Ruler, dot_radius, ratio_row, ring_bottom, track, trial_radius }
import ./paint/moon_chart
import ./paint/ring_chart
import ./paint/scene { Scene }
import ./rules/bench { Placement, snapped }
import ./rules/resonance { Orbit, Place, suspects }

// A press this many pixels from a moon or a mark is taken to be on it.
const grab_reach = 16.0

// A tap this many pixels from a suspect's dot is taken to be on it. A click has to be inside.
const tap_reach = 12.0

// A hand that moves fewer pixels than this is only trembling.
const drag_start = 4.0

// Nothing is played until the pointer is let go, so that a finger can slide to its aim first, or
// scroll the page. A press stands for its `mark` until it becomes a drag of the moon in `slot`.
type Gesture =
  | idle
  | aiming
  | pressing(from: PointerEvent, slot: Size, mark: Placement?)
  | dragging(slot: Size)

var gesture = Gesture.idle

pub view Chart() {
  <div class="chart">
    <small>
      <b>"The ring"</b>", by its dust's hours per lap."
      if game.can_scan { " Press to scan." }
    </small>
    <Canvas
      id="chart"
      role="img"
      aria-label="Chart of the ring and of the moons' orbits"
      scene={game.scene}
      on.paint={paint(value.0, value.1, game.scene)}
      on.pointerdown={press(event)}
      on.mousedown={if @gesture == :aiming and not is_deliberate(event) { cancel() }}
      on.pointermove={move(event)}
      on.pointerup={release(event)}
      on.pointercancel={cancel()}
      on.pointerleave={game.point_at(none)}
    />
    <small>
      <b>"Moons"</b>", by their hours per lap."
      if not game.is_over { " Press or drag to try one." }
    </small>
  </div>
}

fn paint(pen: Pen, frame: Frame, scene: Scene) {
  ruler = Ruler { width: frame.width }
  ring_chart.paint(pen, ruler, scene)
  moon_chart.paint(pen, ruler, scene)
}

fn press(event: PointerEvent) {
  if event.button != 0 { return }

  // Another finger means a pinch or a slip, and neither should cost a scan.
  if @gesture != :idle or is_extra_finger(event) { return cancel() }
  if is_second_half(event) { return }
  if place_under(event) is some(place) {
    @gesture = :aiming
    return game.point_at(place)
  }

  grabbed = trial_under(event)
  is_on_moon = grabbed is some(moon) and is_within(event, trial_radius, moon.orbit)
  mark = if not is_on_moon and dot_under(event) is some(orbit) {
    some(Placement { slot: game.bench.held, orbit })
  } else {
    grabbed
  }

  @gesture = :pressing(event, grabbed?.slot else game.bench.held, mark)
  move(event)
}

fn is_extra_finger(event: PointerEvent) -> Bool {
  browser.event_of(event.handle)?.as<browser.PointerEvent>() is some(pointer)
    and not pointer.is_primary
}

fn move(event: PointerEvent) {
  if @gesture is :idle | :aiming { return game.point_at(place_under(event)) }
  if not may_be_scrolling(event) { carry(event) }
}

// A finger or a pen shows no moon until it has set off along the track, or been lifted.
fn may_be_scrolling(event: PointerEvent) -> Bool {
  :pressing(from, _, _) = @gesture else return false
  (along, down) = ((event.x - from.x).abs(), (event.client_y - from.client_y).abs())
  is_finger_or_pen(event) and along < max(drag_start, down)
}

fn is_finger_or_pen(event: PointerEvent) -> Bool { event.touch or event.pen }

fn carry(event: PointerEvent) {
  match @gesture {
    :pressing(from, _, some(mark)) if (event.x - from.x).abs() < drag_start => game.carry(mark)
    :pressing(_, slot, _) | :dragging(slot) => {
      game.carry(Placement {
        slot,
        orbit: snapped(ruler_of(event).orbit_at(event.x), game.survey.notes),
      })

      @gesture = :dragging(slot)
    }
    :idle | :aiming => {}
  }
}

fn release(event: PointerEvent) {
  if @gesture == :aiming and place_under(event) is some(place) { game.press_ring(place) }
  carry(event)
  game.put_down()
  @gesture = :idle

  // A mouse may click a moon into place and drag it at once, which isn't a double press.
  if not event.touch { event.stop_propagation() }
}

fn cancel() {
  game.put_back()
  game.point_at(none)
  @gesture = :idle
}

fn ruler_of(event: PointerEvent) -> Ruler { Ruler { width: event.width } }

// The badges below the ring count as part of it, so a press on one checks its prediction.
fn place_under(event: PointerEvent) -> Place? {
  if not (0.0 <= event.x <= event.width and 0.0 <= event.y <= ratio_row + 8.0) { return none }
  mark_under(event) else ruler_of(event).place_at(event.x)
}

// A badge, or a smudge's arrow, can be wider than a strip, so all of it stands for one place.
fn mark_under(event: PointerEvent) -> Place? {
  if event.y <= ring_bottom { return none }
  nearest = try marked_places().min_by(place => (place - ruler_of(event).place_at(event.x)).abs())
  if (ruler_of(event).x_of_lap(nearest) - event.x).abs() < grab_reach { nearest } else { none }
}

fn marked_places() -> List<Place> {
  if game.scene.is_untouched() { return game.scene.smudges }
  trial = game.bench.held_trial() else return []
  game.survey.notes.predictions(trial).map(prediction => prediction.place)
}

fn trial_under(event: PointerEvent) -> Placement? {
  var nearest: Placement? = none, reach = grab_reach
  for index, slot in game.bench.slots {
    :trial(orbit) = slot else continue
    distance = (ruler_of(event).x_of_orbit(orbit) - event.x).abs()
    if distance < reach {
      (nearest, reach) = (Placement { slot: index, orbit }, distance)
    }
  }

  nearest
}

fn dot_under(event: PointerEvent) -> Orbit? {
  reach = if is_finger_or_pen(event) { tap_reach } else { dot_radius }
  suspects(try game.bench.gap)
    .filter(orbit => is_within(event, reach, orbit))
    .min_by(orbit => (orbit - ruler_of(event).orbit_at(event.x)).abs())
}

// This goes by whole pixels, so the rim of a moon or a dot counts as part of it.
fn is_within(event: PointerEvent, reach: F64, orbit: Orbit) -> Bool {
  (ruler_of(event).x_of_orbit(orbit) - event.x).hypot(track - event.y).round() <= reach
}
