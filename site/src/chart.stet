// The chart, on which the ring is scanned and trial moons are dragged.
import browser
import ./chart_targets { is_finger_or_pen, orbit_under, place_under, placement_under, slot_to_drag }
import ./clicks { excuse_unless_touch, is_deliberate, is_second_half }
import ./game
import ./paint/canvas { Canvas, Frame, Pen }
import ./paint/chart_layout { Ruler }
import ./paint/moon_chart
import ./paint/ring_chart
import ./paint/scene { Scene }
import ./rules/bench { Placement, snapped }

// A hand that moves fewer pixels than this is only trembling.
const drag_start = 4.0

// Nothing is played until the pointer is let go, so that a finger can slide to its aim first, or
// scroll the page. A press shows `if_still` until it becomes a drag of the moon in `slot`.
type Gesture =
  | idle
  | aiming
  | pressing(from: PointerEvent, slot: Size, if_still: Placement?)
  | dragging(slot: Size)

var gesture = Gesture.idle

pub view Chart() {
  <div class="chart">
    <small>
      <b>"The ring"</b>", by its dust's hours per lap."
      if game.can_scan { " Press to scan." }
    </small>
    <Canvas
      id="chart"
      role="img"
      aria-label="Chart of the ring and of the moons' orbits"
      scene={game.scene}
      on.paint={paint(value.0, value.1, game.scene)}
      on.pointerdown={press(event)}
      on.mousedown={refuse_double_click(event)}
      on.pointermove={move(event)}
      on.pointerup={release(event)}
      on.pointercancel={cancel()}
      on.pointerleave={game.point_at(none)}
    />
    <small>
      <b>"Moons"</b>", by their hours per lap."
      if not game.is_over { " Press or drag to try one." }
    </small>
  </div>
}

fn paint(pen: Pen, frame: Frame, scene: Scene) {
  ruler = Ruler { width: frame.width }
  ring_chart.paint(pen, ruler, scene)
  moon_chart.paint(pen, ruler, scene)
}

fn press(event: PointerEvent) {
  if event.button != 0 { return }

  // Another finger means a pinch or a slip, and neither should cost a scan.
  if @gesture != :idle or is_extra_finger(event) { return cancel() }
  if is_second_half(event) { return }

  @gesture = if place_under(event) is none {
    :pressing(event, slot_to_drag(event), placement_under(event))
  } else {
    :aiming
  }

  move(event)
}

// clicks.stet says how this fits with `press` and `release`.
fn refuse_double_click(event: PointerEvent) {
  if @gesture == :aiming and not is_deliberate(event) { cancel() }
}

fn is_extra_finger(event: PointerEvent) -> Bool {
  browser.event_of(event.handle)?.as<browser.PointerEvent>() is some(pointer)
    and not pointer.is_primary
}

fn move(event: PointerEvent) {
  if @gesture is :idle | :aiming { return game.point_at(place_under(event)) }
  if not may_be_scrolling(event) { show_moon(event) }
}

// A finger or a pen shows no moon until it has set off along the track, or been lifted.
fn may_be_scrolling(event: PointerEvent) -> Bool {
  :pressing(from, _, _) = @gesture else return false
  (along, down) = ((event.x - from.x).abs(), (event.client_y - from.client_y).abs())
  is_finger_or_pen(event) and along < max(drag_start, down)
}

fn show_moon(event: PointerEvent) {
  match @gesture {
    :pressing(from, _, some(placement)) if (event.x - from.x).abs() < drag_start =>
      game.carry(placement)
    :pressing(_, slot, _) | :dragging(slot) => {
      game.carry(Placement { slot, orbit: snapped(orbit_under(event), game.survey.notes) })
      @gesture = :dragging(slot)
    }
    :idle | :aiming => {}
  }
}

fn release(event: PointerEvent) {
  if @gesture == :aiming and place_under(event) is some(place) { game.press_ring(place) }
  show_moon(event)
  game.put_down()
  @gesture = :idle
  excuse_unless_touch(event)
}

fn cancel() {
  game.put_back()
  game.point_at(none)
  @gesture = :idle
}
