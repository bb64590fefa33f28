// The planet and its ring. A click on the ring scans it, as one on the chart does.
import browser
import ./clicks { is_deliberate }
import ./game
import ./motion
import ./paint/canvas { Canvas, Frame, fresh_pen, measure }
import ./paint/sky_layout { Camera }
import ./paint/sky_motion { Orrery }
import ./paint/sky_picture
import ./rules/resonance { Place }

const sky_hours_per_second = 1.2

// A press that's let go more than this many pixels from where it began is only a drag.
const click_reach = 5.0

// Where the press that may become a click began.
var press: PointerEvent? = none

pub view Sky() {
  <Canvas
    id="sky"
    role="presentation"
    scene={game.scene}
    on.paint={sky_picture.paint(value.0, value.1, game.scene)}
    on.pointerdown={@press = event}
    on.pointerup={release(event)}
    on.pointermove={game.point_at(place_under(event))}
    on.pointerleave={game.point_at(none)}
    on.click={click(event)}
  />
  <canvas id="sky-motion" aria-hidden="true" on.mount={await keep_turning(element)}></canvas>
}

// A browser sends a click after any drag within the canvas, and rounds its position.
fn release(event: PointerEvent) {
  from = @press else return
  if (event.x - from.x).hypot(event.y - from.y) > click_reach { @press = none }
}

fn click(event: PointerEvent) {
  from = @press.take() else return
  pressed = place_under(from) else return
  if is_deliberate(event) { game.press_ring(place_under(event) else pressed) }
}

// A finger is far wider than a strip is here, so it has to aim on the chart.
fn place_under(event: PointerEvent) -> Place? {
  if event.touch { return none }
  Camera(Frame { width: event.width, height: event.height }).place_at(event.x, event.y)
}

fn keep_turning(surface: HTMLCanvasElement) {
  var orrery = Orrery()
  var last_frame = await Window.next_frame()
  loop {
    now = await Window.next_frame()

    // A hidden tab gets no frames, so a long wait counts as a short one.
    hours = min(now - last_frame, 250.0) / 1000.0 * sky_hours_per_second
    last_frame = now
    if not motion.is_reduced() { orrery.advance(hours, game.bench.slots) }
    frame = measure(surface)
    if fresh_pen(surface, frame) is some(pen) { sky_motion.paint(pen, frame, game.scene, orrery) }
  }
}
