// The parts of the sky that go round, each at the pace that its lap says.
import browser
import ../rules/bench { Slot }
import ../rules/resonance { Orbit, Place, Ratio, dust_lap, ticks_per_hour }
import ../words
import ./canvas { Frame, Pen, box, disc, globe, label, outline }
import ./colors
import ./scale
import ./scene { Scene }
import ./sky_layout { Camera }

const glint_count = 220

// Multiples of this scatter the glints round the ring.
const golden_ratio = 1.618034

// Each moon counts its own laps, so that it doesn't jump when it's moved to another orbit.
pub type Orrery { hours: F64 = 0.0, moon_laps: List<F64> = [0.62, 0.87, 0.08, 0.45] }

pub fn Orrery.new() -> Orrery { Orrery {} }

pub fn Orrery.advance(edit self, hours: F64, slots: [Slot]) {
  @hours += hours
  for index, slot in slots {
    if slot.orbit() is some(orbit) { @moon_laps[index] += hours * 100.0 / F64(orbit) }
  }
}

pub fn paint(pen: Pen, frame: Frame, scene: Scene, orrery: Orrery) {
  camera = Camera(frame)
  camera.around_planet(pen, () => {
    paint_glints(pen, camera, orrery.hours)
    for index, slot in scene.bench.slots {
      orbit = slot.orbit() else continue
      laps = orrery.moon_laps[index]
      paint_rhythms(pen, camera, orbit, laps, colors.moons[index])
      if slot.is_open() {
        paint_trial(pen, camera, orbit, laps, index)
      } else {
        paint_moon(pen, camera, orbit, laps, colors.moons[index], scene.moon_names[index])
      }
    }
  })
}

fn paint_glints(pen: Pen, camera: Camera, hours: F64) {
  for glint in 0..glint_count {
    across = (F64(glint) + 0.5) / F64(glint_count)
    laps = hours * F64(ticks_per_hour) / F64(scale.place_at(across))
    (x, y) = camera.project(
      camera.ring_radius(across),
      (F64(glint * glint) * golden_ratio + laps).floor_mod(1.0),
    )
    box(pen, x - 0.6, y - 0.6, 1.2, 1.2, "#ffffff58")
  }
}

// A grain of dust keeps each rhythm with the moon. It's tugged whenever it overtakes, which always
// happens at the same spots, and that's what clears a gap.
fn paint_rhythms(pen: Pen, camera: Camera, moon: Orbit, laps: F64, color: Str) {
  (moon_x, moon_y) = camera.project(camera.radius_of_orbit(moon), laps)
  for ratio in Ratio.all {
    place = Place.of(dust_lap(moon, ratio)) else continue
    grain_laps = laps * F64(ratio.dust_laps) / F64(ratio.moon_laps)
    laps_apart = (grain_laps - laps - (grain_laps - laps).round()).abs()
    tug = max(1.0 - laps_apart / 0.05, 0.0)
    (x, y) = camera.project(camera.radius_of_lap(place), grain_laps)
    disc(pen, x, y, 2.4, color)
    outline(pen, colors.night, width: 0.75)

    pen.global_alpha = tug
    disc(pen, x, y, 8.0, "{color}70")
    pen.begin_path()
    pen.move_to(x, y)
    pen.line_to(moon_x, moon_y)
    outline(pen, color, width: 1.5)
    pen.global_alpha = 1
  }
}

fn paint_trial(pen: Pen, camera: Camera, orbit: Orbit, laps: F64, index: Size) {
  color = colors.moons[index]
  camera.trace_circle(pen, camera.radius_of_orbit(orbit))
  outline(pen, "{color}90", dash: 5.0)

  (x, y) = camera.project(camera.radius_of_orbit(orbit), laps)
  disc(pen, x, y, 9.0, colors.night)
  outline(pen, color, width: 1.5, dash: 2.8)
  label(pen, words.letter(index), x, y + 0.5, color, size: 10)
}

fn paint_moon(pen: Pen, camera: Camera, orbit: Orbit, laps: F64, color: Str, name: Str) {
  camera.trace_circle(pen, camera.radius_of_orbit(orbit))
  outline(pen, "{color}70")

  (x, y) = camera.project(camera.radius_of_orbit(orbit), laps)
  radius = 3.0 + camera.reach / 70.0
  globe(pen, x, y, radius, color)
  label(pen, name, x, y - radius - 10.0, color)
}
