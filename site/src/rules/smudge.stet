// A smudge is a dark patch that shows without a scan. It hides a gap, or else it's only thin dust.
import ./notebook { Notebook }
import ./resonance { Place, gaps_of, inner_edge, outer_edge }
import ./strip { Strip }

// A smudge is up to this many ten-thousandths off its gap, too far to trust for an orbit.
pub const blur = 70

// Whether scans have covered every place where this smudge's gap could be.
pub fn is_resolved(smudge: Place, notes: Notebook) -> Bool {
  // So the page never greys out a smudge while a gap within 0.7% of it could still be unseen.
  claim if result {
    every gap: Place {
      if 1000 * (gap - smudge).abs() <= 7 * gap { notes.has_scanned(gap) }
    }
  }

  claim if notes.scans.has(Strip.around(smudge)) { result }

  reach = smudge * (blur + 1) / 10_000
  core = Strip { from: max(smudge - reach, inner_edge), to: min(smudge + reach, outer_edge) }
  core.is_covered_by(notes.scans)
}

// The smudges most worth a scan. One that's near a known gap seldom hides a second.
pub fn leads(smudges: [Place], notes: Notebook) -> List<Place> {
  known_gaps = notes.gaps + notes.moons.flat_map(gaps_of)
  smudges.filter(smudge => {
    not is_resolved(smudge, notes) and not known_gaps.any(gap => Strip.around(smudge).has(gap))
  })
}
