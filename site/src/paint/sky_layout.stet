// Where things are in the sky, which shows the plane of the ring from a little above. It isn't to
// scale: the moons are drawn close in, to leave the ring more room.
import browser
import math { pi, tau }
import ../rules/resonance { Orbit, Place }
import ./canvas { Frame, Pen }
import ./scale

// A circle in the ring's plane looks this much flatter, and is turned by this many radians.
pub const tilt = 0.4
pub const roll = -0.13

// These are parts of the sky's reach, which is the radius of the outermost orbit.
const planet_size = 0.27
const ring_start = 0.36
const ring_width = 0.38
const orbits_start = 0.79

pub data Camera { x: F64, y: F64, reach: F64 }

pub fn Camera.new(frame: Frame) -> Camera {
  Camera {
    x: frame.width * 0.5,
    y: frame.height * 0.55,
    reach: min(frame.width * 0.475, frame.height * 0.98),
  }
}

pub fn Camera.planet_radius(self) -> F64 { @reach * planet_size }

pub fn Camera.ring_radius(self, across: F64) -> F64 { @reach * (ring_start + ring_width * across) }

pub fn Camera.radius_of_lap(self, ticks: Int) -> F64 { @ring_radius(scale.across_ring(ticks)) }

pub fn Camera.radius_of_orbit(self, orbit: Orbit) -> F64 {
  @reach * (orbits_start + (1.0 - orbits_start) * scale.across_orbits(orbit))
}

// Where a point of the ring's plane shows. Things go round against the clock, from the right.
pub fn Camera.project(self, radius: F64, laps: F64) -> (F64, F64) {
  (across, down) = (radius * (laps * tau).cos(), -radius * (laps * tau).sin() * tilt)
  (@x + across * roll.cos() - down * roll.sin(), @y + across * roll.sin() + down * roll.cos())
}

// The part of the ring that shows at a point of the canvas.
pub fn Camera.place_at(self, x: F64, y: F64) -> Place? {
  across = (x - @x) * roll.cos() + (y - @y) * roll.sin()
  down = (y - @y) * roll.cos() - (x - @x) * roll.sin()
  if down < 0.0 and across.hypot(down) < @planet_radius() { return none }

  fraction = (across.hypot(down / tilt) / @reach - ring_start) / ring_width
  if 0.0 <= fraction <= 1.0 { scale.place_at(fraction) } else { none }
}

// Starts a path round a circle in the ring's plane.
pub fn Camera.trace_circle(self, pen: Pen, radius: F64) {
  pen.begin_path()
  pen.ellipse(@x, @y, radius, radius * tilt, roll, 0, tau)
}

// Runs `paint` with the planet hiding the part of the plane that lies behind it.
pub fn Camera.around_planet(self, pen: Pen, paint: fn()) {
  pen.save()
  pen.begin_path()
  pen.arc(@x, @y, @planet_radius(), roll + pi, roll + tau)
  pen.close_path()
  pen.rect(0, 0, 2.0 * @x, 2.0 * @y)
  pen.clip(:evenodd)
  paint()
  pen.restore()
}
