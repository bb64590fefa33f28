// Laps are drawn on a logarithmic scale, where a ratio is always the same distance. So a moon's
// gaps keep their spacing as it moves, like the marks on a slide rule.
import ../rules/resonance { Orbit, Place, inner_edge, innermost_orbit, outer_edge, outermost_orbit }

// How far across the ring a lap is, from 0 at its inner edge to 1 at its outer one.
pub fn across_ring(ticks: Int) -> F64 { fraction(ticks, inner_edge, outer_edge) }

pub fn place_at(across: F64) -> Place { value_at(across, inner_edge, outer_edge) }

pub fn across_orbits(orbit: Orbit) -> F64 { fraction(orbit, innermost_orbit, outermost_orbit) }

pub fn orbit_at(across: F64) -> Orbit { value_at(across, innermost_orbit, outermost_orbit) }

fn fraction(value: Int, low: Int, high: Int) -> F64 {
  (F64(value) / F64(low)).ln() / (F64(high) / F64(low)).ln()
}

fn value_at(across: F64, low: Int, high: Int) -> Int {
  (F64(low) * (F64(high) / F64(low)).pow(across)).round().to_int_clamped(low, high)
}
