// The parts of the sky that go round, each at the pace that its lap says.
import browser
import ./canvas { Frame, Pen, box }
import ./scale
import ./sky_layout { Camera }
import ../rules/resonance { ticks_per_hour }

const glint_count = 220

// Multiples of this scatter the glints round the ring.
const golden_ratio = 1.618034

pub fn paint(pen: Pen, frame: Frame, hours: F64) {
  camera = Camera(frame)
  camera.around_planet(pen, () => { paint_glints(pen, camera, hours) })
}

fn laps_of_dust(ticks: Int, hours: F64) -> F64 { hours * F64(ticks_per_hour) / F64(ticks) }

fn paint_glints(pen: Pen, camera: Camera, hours: F64) {
  for glint in 0..glint_count {
    across = (F64(glint) + 0.5) / F64(glint_count)
    laps = F64(glint * glint) * golden_ratio + laps_of_dust(scale.place_at(across), hours)
    (x, y) = camera.project(camera.ring_radius(across), laps.floor_mod(1.0))
    box(pen, x - 0.6, y - 0.6, 1.2, 1.2, "#fff4dc70")
  }
}
