import ../rules/bench { Bench }
import ../rules/notebook { Notebook }
import ../rules/resonance { Place }

// All that the pictures are told. It has no hidden moon in it, so they can't give one away.
pub data Scene {
  seed: Int,  // This only decides how the planet and its dust look.
  notes: Notebook,
  bench: Bench,
  smudges: List<Place>,
  aim: Place?,
  sweep: F64,  // How much of the latest scan has been drawn, from 0 to 1.
}

pub fn Scene.sweep_of(self, scan_index: Int) -> F64 {
  if scan_index == @notes.scans.size - 1 { @sweep } else { 1.0 }
}
