// Where things are on the chart, for both its painter and its pointer.
import ../rules/resonance { Orbit, Place }
import ./scale

const margin = 24.0

pub const ring_axis = 12.0
pub const ring_top = 28.0
pub const ring_height = 76.0
pub const ring_bottom = ring_top + ring_height
pub const badge_row = ring_bottom + 13.0
pub const ratio_row = badge_row + 19.0
pub const track = 218.0
pub const track_axis = track + 27.0
pub const trial_radius = 12.0
pub const dot_radius = 4.0

pub data Ruler { width: F64 }

pub fn Ruler.is_roomy(self) -> Bool { @width > 600.0 }

pub fn Ruler.x_of_orbit(self, orbit: Orbit) -> F64 { @x_at(scale.across_orbits(orbit)) }

pub fn Ruler.orbit_at(self, x: F64) -> Orbit { scale.orbit_at(@across(x)) }

pub fn Ruler.x_of_lap(self, ticks: Int) -> F64 { @x_at(scale.across_ring(ticks)) }

pub fn Ruler.place_at(self, x: F64) -> Place { scale.place_at(@across(x)) }

pub fn Ruler.x_at(self, across: F64) -> F64 { margin + across * (@width - 2.0 * margin) }

fn Ruler.across(self, x: F64) -> F64 { (x - margin) / (@width - 2.0 * margin) }
