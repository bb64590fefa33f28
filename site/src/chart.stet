// The chart, on which the ring is scanned.
import ./game
import ./paint/canvas { Canvas, Frame, Pen }
import ./paint/chart_layout { Ruler, ring_bottom }
import ./paint/ring_chart
import ./paint/scene { Scene }
import ./rules/resonance { Place }

// A scan happens when the pointer is let go, so that a finger can slide to its aim first.
type Gesture = idle | aiming

var gesture = Gesture.idle

pub view Chart() {
  <Canvas
    id="chart"
    role="img"
    aria-label="Chart of the ring and of the moons' orbits"
    scene={game.scene}
    on.paint={paint(value.0, value.1, game.scene)}
    on.pointerdown={press(event)}
    on.pointermove={game.point_at(place_under(event))}
    on.pointerup={release(event)}
    on.pointercancel={cancel()}
    on.pointerleave={game.point_at(none)}
  />
}

fn paint(pen: Pen, frame: Frame, scene: Scene) {
  ruler = Ruler { width: frame.width }
  ring_chart.paint(pen, ruler, scene)
}

fn press(event: PointerEvent) {
  if event.button != 0 { return }
  game.point_at(place_under(event))
  if place_under(event) is not none { @gesture = :aiming }
}

fn release(event: PointerEvent) {
  if @gesture == :aiming and place_under(event) is some(place) { game.press_ring(place) }
  @gesture = :idle
}

fn cancel() {
  @gesture = :idle
  game.point_at(none)
}

fn place_under(event: PointerEvent) -> Place? {
  if not (0.0 <= event.x <= event.width and 0.0 <= event.y <= ring_bottom) { return none }
  Ruler { width: event.width }.place_at(event.x)
}
