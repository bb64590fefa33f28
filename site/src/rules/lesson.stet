// What a miss got wrong. It goes by the moons that the survey has given out, so a miss is never a
// way to learn of one that's still hiding.
import ./notebook { Notebook, leeway }
import ./resonance { Orbit, Place, Ratio, clears, dust_lap, ticks_per_hundredth }
import ./survey { Survey, look_alike }

// A measured gap, and the ratio by which a missed orbit would have cleared it.
pub data Fit { gap: Place, ratio: Ratio }

// The moon that did clear a gap, and its ratio.
pub data Cause { moon: Orbit, ratio: Ratio }

// A cause or a nearest moon is none for as long as it's a secret.
pub type Lesson = wrong_ratio(fit: Fit, cause: Cause?) | no_fit(nearest: Orbit?)

// A moon would clear the gap by this ratio on an orbit that's within 0.05 hours of the miss.
spec fn fits(miss: Orbit, gap: Place, ratio: Ratio) -> Bool {
  (gap * ratio.dust_laps - miss * ticks_per_hundredth * ratio.moon_laps).abs()
    <= 5 * ticks_per_hundredth * ratio.moon_laps
}

spec fn clears_by(moon: Orbit, gap: Place, ratio: Ratio) -> Bool {
  gap * ratio.dust_laps == moon * ticks_per_hundredth * ratio.moon_laps
}

pub fn lesson(survey: Survey, miss: Orbit) -> Lesson {
  // It takes the shortest of the measured gaps that fit, if any does.
  claim if result is :wrong_ratio(fit, _) {
    survey.notes.gaps.has(fit.gap) and fits(miss, fit.gap, fit.ratio)
  }

  claim every gap in survey.notes.gaps {
    every ratio: Ratio {
      if fits(miss, gap, ratio) { result is :wrong_ratio(fit, _) and fit.gap <= gap }
    }
  }

  // The ratio really was wrong, and a moon of this sky clears the gap by another.
  claim if survey.notes.misses.has(miss) and result is :wrong_ratio(fit, _) {
    (any moon in survey.moons() { clears(moon, fit.gap) })
      and every moon in survey.moons() { not clears_by(moon, fit.gap, fit.ratio) }
  }

  // A cause that's given is true, and it's held back only while that moon is hiding.
  claim if result is :wrong_ratio(fit, some(cause)) {
    survey.moons().has(cause.moon) and clears_by(cause.moon, fit.gap, cause.ratio)
  }

  claim if result is :wrong_ratio(fit, cause) {
    (cause is none) == (survey.stage() == :searching and survey.notes.owner(fit.gap) is none)
  }

  // The nearest moon is the nearest of all, and is held back only while the game is on.
  claim if result is :no_fit(some(nearest)) {
    survey.moons().has(nearest) and every moon in survey.moons() {
      (nearest - miss).abs() < (moon - miss).abs()
        or ((nearest - miss).abs() == (moon - miss).abs() and nearest <= moon)
    }
  }

  claim if result is :no_fit(nearest) { (nearest is none) == (survey.stage() == :searching) }

  shown = survey.notes.moons + survey.revealed_moons()
  if first_fit(survey.notes, miss) is some(fit) {
    return :wrong_ratio(fit, cause_of(fit.gap, shown))
  }

  // Even a named moon can't be called the nearest yet, since that says where the others aren't.
  if survey.stage() == :searching { return :no_fit(none) }
  :no_fit(shown.min_by(moon => ((moon - miss).abs(), moon)))
}

fn first_fit(notes: Notebook, miss: Orbit) -> Fit? {
  notes.gaps
    .filter_map(gap => {
      Fit { gap, ratio: try Ratio.all.first_where(ratio => leeway(miss, ratio).has(gap)) }
    })
    .min_by(fit => fit.gap)
}

fn cause_of(gap: Place, moons: [Orbit]) -> Cause? {
  claim (result is none) == every moon in moons { not clears(moon, gap) }
  claim if result is some(cause) {
    moons.has(cause.moon) and clears_by(cause.moon, gap, cause.ratio)
  }

  moon = try moons.first_where(moon => clears(moon, gap))
  Cause { moon, ratio: try Ratio.all.first_where(ratio => dust_lap(moon, ratio) == gap) }
}

// While the game is on, a lesson is the same wherever the hidden moons are.
pub proof fn lesson_keeps_the_moons_secret(one: Survey, other: Survey, miss: Orbit) {
  require look_alike(one, other) and one.stage() == :searching
  claim lesson(one, miss) == lesson(other, miss)
}
