// The parts of the sky that stand still. sky_motion.stet paints those that move, on top.
import browser
import math { pi, tau }
import ../rules/resonance { inner_edge, outer_edge }
import ../rules/strip { Strip }
import ./canvas { Frame, Pen }
import ./colors
import ./dust
import ./planet
import ./scene { Scene }
import ./sky_layout { Camera, roll, tilt }

pub fn paint(pen: Pen, frame: Frame, scene: Scene) {
  camera = Camera(frame)
  planet.paint_stars(pen, frame, scene.seed)
  planet.paint(pen, camera, scene.planet_hue, scene.seed)
  camera.around_planet(pen, () => {
    pen.translate(camera.x, camera.y)
    pen.rotate(roll)
    pen.scale(1, tilt)
    paint_ring(pen, camera, scene)
    paint_shadow(pen, camera)
  })
}

fn paint_ring(pen: Pen, camera: Camera, scene: Scene) {
  pen.fill_style = dust.blurred(ring_gradient(pen, camera), scene)
  fill_strip(pen, camera, Strip { from: inner_edge, to: outer_edge }, 1.0)

  ring_width = camera.ring_radius(1.0) - camera.ring_radius(0.0)
  sharp = dust.sharp(ring_gradient(pen, camera), scene, ring_width)
  half_gap = max(0.6, camera.reach / 400.0)
  for exposure in scene.exposures() {
    pen.fill_style = sharp
    fill_strip(pen, camera, exposure.strip, exposure.sweep)
    pen.fill_style = colors.gap
    for gap in exposure.gaps {
      radius = camera.radius_of_lap(gap)
      fill_band(pen, radius - half_gap, radius + half_gap, exposure.sweep)
    }
  }

  if scene.aim is some(aim) and aim.is_on_offer {
    pen.fill_style = "{colors.beam}99"
    fill_strip(pen, camera, Strip.around(aim.place), 1.0)
  }
}

fn ring_gradient(pen: Pen, camera: Camera) -> CanvasGradient {
  pen.create_radial_gradient(0, 0, camera.ring_radius(0.0), 0, 0, camera.ring_radius(1.0))
}

fn fill_strip(pen: Pen, camera: Camera, strip: Strip, sweep: F64) {
  fill_band(pen, camera.radius_of_lap(strip.from), camera.radius_of_lap(strip.to), sweep)
}

// A band spreads both ways from the near side of the ring, and closes when `sweep` reaches 1.
fn fill_band(pen: Pen, inner: F64, outer: F64, sweep: F64) {
  trace_band(pen, inner, outer, sweep)
  pen.fill()
}

fn trace_band(pen: Pen, inner: F64, outer: F64, sweep: F64) {
  (from, to) = if sweep < 1.0 { (pi / 2.0 - pi * sweep, pi / 2.0 + pi * sweep) } else { (0.0, tau) }
  pen.begin_path()
  pen.arc(0, 0, outer, from, to)
  pen.arc(0, 0, max(inner, 0.0), to, from, counterclockwise: true)
}

fn paint_shadow(pen: Pen, camera: Camera) {
  radius = camera.planet_radius()
  trace_band(pen, camera.ring_radius(0.0) - 1.0, camera.ring_radius(1.0) + 1.0, 1.0)
  pen.clip()
  pen.rotate(-0.85)
  shadow = pen.create_linear_gradient(0, -radius, 0, radius)
  for (across, darkness) in [(0.0, 0.0), (0.07, 0.78), (0.93, 0.78), (1.0, 0.0)] {
    shadow.add_color_stop(across, "rgb(9 13 26 / {darkness})")
  }

  pen.fill_style = shadow
  pen.fill_rect(0, -radius, camera.reach, 2.0 * radius)
}
