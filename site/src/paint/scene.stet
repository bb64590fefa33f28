import ../rules/bench { Bench }
import ../rules/notebook { Notebook }
import ../rules/resonance { Place, gaps_of, inner_edge, outer_edge }
import ../rules/strip { Strip }

// An aim is drawn as a strip where a scan is on offer. Elsewhere only the keys' aim shows, as a
// thin marker, since they have no pointer.
pub data Aim { place: Place, is_on_offer: Bool }

// All that the pictures are told. It has no hidden moon in it, so they can't give one away.
pub data Scene {
  seed: Int,  // This is only used for how the planet and its dust look.
  planet_hue: Int,
  moon_names: List<Text>,
  notes: Notebook,
  bench: Bench,
  smudges: List<Place>,
  aim: Aim?,
  is_over: Bool,
  sweep: F64,  // How much of the latest exposure has been drawn, from 0 to 1.
}

pub fn Scene.is_untouched(self) -> Bool {
  @notes.scans.is_empty() and @bench.slots.all(slot => slot == :empty)
}

// A part of the ring that's drawn sharp.
pub data Exposure { strip: Strip, gaps: List<Place>, sweep: F64 = 1.0 }

// There's one for each scan, and at the end there's one of the whole ring.
pub fn Scene.exposures(self) -> List<Exposure> {
  var exposures =
    @notes.scans.map(strip => Exposure { strip, gaps: @notes.gaps.filter(gap => strip.has(gap)) })
  if @is_over {
    gaps = @bench.slots.filter_map(slot => slot.orbit()).flat_map(gaps_of)
    exposures.push(Exposure { strip: Strip { from: inner_edge, to: outer_edge }, gaps })
  }

  if edit exposures.last() is some(latest) { latest.sweep = @sweep }
  exposures
}
