// What a miss got wrong. It goes by the moons that the survey has given out, so a miss is never a
// way to learn of one that's still hiding.
import ./notebook { Notebook, leeway }
import ./resonance { Orbit, Place, Ratio, dust_lap }
import ./survey { Survey }

// A measured gap, and the ratio by which a missed orbit would have cleared it.
pub data Fit { gap: Place, ratio: Ratio }

// The moon that did clear a gap, and its ratio.
pub data Cause { moon: Orbit, ratio: Ratio }

// A cause or a nearest moon is none for as long as it's a secret.
pub type Lesson = wrong_ratio(fit: Fit, cause: Cause?) | no_fit(nearest: Orbit?)

pub fn lesson(survey: Survey, miss: Orbit) -> Lesson {
  shown = survey.notes.moons + survey.revealed_moons()
  if first_fit(survey.notes, miss) is some(fit) {
    return :wrong_ratio(fit, cause_of(fit.gap, shown))
  }

  // Even a named moon can't be called the nearest yet, since that says where the others aren't.
  if survey.stage() == :searching { return :no_fit(none) }
  :no_fit(shown.min_by(moon => ((moon - miss).abs(), moon)))
}

fn first_fit(notes: Notebook, miss: Orbit) -> Fit? {
  notes.gaps
    .filter_map(gap => {
      Fit { gap, ratio: try Ratio.all.first_where(ratio => leeway(miss, ratio).has(gap)) }
    })
    .min_by(fit => fit.gap)
}

fn cause_of(gap: Place, moons: [Orbit]) -> Cause? {
  for moon in moons {
    if Ratio.all.first_where(ratio => dust_lap(moon, ratio) == gap) is some(ratio) {
      return Cause { moon, ratio }
    }
  }

  none
}
