// The chart, on which the ring is scanned and trial moons are dragged.
import browser
import ./clicks { is_deliberate, is_second_half }
import ./game
import ./paint/canvas { Canvas, Frame, Pen }
import ./paint/chart_layout { Ruler, ratio_row, ring_bottom }
import ./paint/moon_chart
import ./paint/ring_chart
import ./paint/scene { Scene }
import ./rules/bench { snapped }
import ./rules/resonance { Orbit, Place }

// A press this many pixels from a moon or a mark is taken to be on it.
const grab_reach = 16.0

// A scan happens when the pointer is let go, so that a finger can slide to its aim first.
type Gesture = idle | aiming | dragging(from: Orbit?, grabbed_x: F64?)

var gesture = Gesture.idle

pub view Chart() {
  <div class="chart">
    <small>
      <b>"The ring"</b>", by its dust's hours per lap."
      if game.can_scan { " Press to scan." }
    </small>
    <Canvas
      id="chart"
      role="img"
      aria-label="Chart of the ring and of the moons' orbits"
      scene={game.scene}
      on.paint={paint(value.0, value.1, game.scene)}
      on.pointerdown={press(event)}
      on.mousedown={if @gesture == :aiming and not is_deliberate(event) { cancel() }}
      on.pointermove={move(event)}
      on.pointerup={release(event)}
      on.pointercancel={cancel()}
      on.pointerleave={game.point_at(none)}
    />
    <small>
      <b>"Moons"</b>", by their hours per lap."
      if not game.is_over { " Press or drag to try one." }
    </small>
  </div>
}

fn paint(pen: Pen, frame: Frame, scene: Scene) {
  ruler = Ruler { width: frame.width }
  ring_chart.paint(pen, ruler, scene)
  moon_chart.paint(pen, ruler, scene)
}

fn press(event: PointerEvent) {
  if event.button != 0 { return }

  // Another finger means a pinch or a slip, and neither should cost a scan.
  if @gesture != :idle or is_extra_finger(event) { return cancel() }
  if is_second_half(event) { return }
  if place_under(event) is some(place) {
    @gesture = :aiming
    return game.point_at(place)
  }

  grabbed = trial_under(event)
  if grabbed is some(index) { game.hold(index) }
  @gesture = :dragging(game.bench.held_trial(), if grabbed is none { none } else { event.x })
  move(event)
}

fn is_extra_finger(event: PointerEvent) -> Bool {
  browser.event_of(event.handle)?.as<browser.PointerEvent>() is some(pointer)
    and not pointer.is_primary
}

fn move(event: PointerEvent) {
  :dragging(from, grabbed_x) = @gesture else return game.point_at(place_under(event))

  // Picking a moon up mustn't nudge it, even if the hand trembles.
  if grabbed_x is some(x) and (event.x - x).abs() < 4.0 { return }
  @gesture = :dragging(from, none)
  game.place_trial(snapped(ruler_of(event).orbit_at(event.x), game.survey.notes))
}

fn release(event: PointerEvent) {
  if @gesture == :aiming and place_under(event) is some(place) { game.press_ring(place) }
  @gesture = :idle

  // A mouse may click a moon into place and drag it at once, which isn't a double press.
  if not event.touch { event.stop_propagation() }
}

fn cancel() {
  match @gesture {
    :dragging(some(from), _) => game.place_trial(from)
    :dragging(none, _) => game.remove_trial()
    :aiming | :idle => game.point_at(none)
  }

  @gesture = :idle
}

fn ruler_of(event: PointerEvent) -> Ruler { Ruler { width: event.width } }

// The badges below the ring count as part of it, so a press on one checks its prediction.
fn place_under(event: PointerEvent) -> Place? {
  if not (0.0 <= event.x <= event.width and 0.0 <= event.y <= ratio_row + 8.0) { return none }
  mark_under(event) else ruler_of(event).place_at(event.x)
}

// A badge, or a smudge's arrow, can be wider than a strip, so all of it stands for one place.
fn mark_under(event: PointerEvent) -> Place? {
  if event.y <= ring_bottom { return none }
  nearest = try marked_places().min_by(place => (place - ruler_of(event).place_at(event.x)).abs())
  if (ruler_of(event).x_of_lap(nearest) - event.x).abs() < grab_reach { nearest } else { none }
}

fn marked_places() -> List<Place> {
  if game.scene.is_untouched() { return game.scene.smudges }
  trial = game.bench.held_trial() else return []
  game.survey.notes.predictions(trial).map(prediction => prediction.place)
}

fn trial_under(event: PointerEvent) -> Size? {
  var nearest: Size? = none, reach = grab_reach
  for index, slot in game.bench.slots {
    :trial(orbit) = slot else continue
    distance = (ruler_of(event).x_of_orbit(orbit) - event.x).abs()
    if distance < reach { (nearest, reach) = (index, distance) }
  }

  nearest
}
