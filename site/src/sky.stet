// The planet and its ring. A click on the ring scans it, as one on the chart does.
import browser
import ./clicks { is_deliberate }
import ./game
import ./motion
import ./paint/canvas { Canvas, Frame, fresh_pen, measure }
import ./paint/sky_layout { Camera }
import ./paint/sky_motion { Orrery }
import ./paint/sky_picture
import ./rules/resonance { Place }

const sky_hours_per_second = 1.2

pub view Sky() {
  <Canvas
    id="sky"
    role="presentation"
    scene={game.scene}
    on.paint={sky_picture.paint(value.0, value.1, game.scene)}
    on.pointermove={game.point_at(place_under(event))}
    on.pointerleave={game.point_at(none)}
    on.click={
      if is_deliberate(event) and place_under(event) is some(place) { game.press_ring(place) }
    }
  />
  <canvas id="sky-motion" aria-hidden="true" on.mount={await keep_turning(element)}></canvas>
}

// A finger is far wider than a strip is here, so it has to aim on the chart.
fn place_under(event: PointerEvent) -> Place? {
  if event.touch { return none }
  Camera(Frame { width: event.width, height: event.height }).place_at(event.x, event.y)
}

fn keep_turning(surface: HTMLCanvasElement) {
  var orrery = Orrery()
  var last_frame = await Window.next_frame()
  loop {
    now = await Window.next_frame()

    // A hidden tab gets no frames, so a long wait counts as a short one.
    hours = min(now - last_frame, 250.0) / 1000.0 * sky_hours_per_second
    last_frame = now
    if not motion.is_reduced() { orrery.advance(hours, game.bench.slots) }
    frame = measure(surface)
    if fresh_pen(surface, frame) is some(pen) { sky_motion.paint(pen, frame, game.scene, orrery) }
  }
}
