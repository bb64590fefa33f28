// What the player has seen so far, and what that says about a trial moon. Nothing here knows where
// the hidden moons are.
import ./resonance {
  Orbit, Place, Ratio, clears, dust_lap, inner_edge, outer_edge, suspect, suspects,
  ticks_per_hundredth, ticks_per_step,
}
import ./strip { Strip }

// An orbit counts as right if it's within this many hundredths of an hour.
pub const tolerance = 5

pub fn is_near(one: Orbit, other: Orbit) -> Bool {
  claim result == (other - 5 <= one <= other + 5)

  (one - other).abs() <= tolerance
}

pub data Notebook {
  scans: List<Strip> = [],
  gaps: List<Place> = [],
  moons: List<Orbit> = [],   // These have been named, in this order.
  misses: List<Orbit> = [],  // These were named too, but no moon was there.
}

// What the scans show at a place where a trial moon would clear a gap.
pub type Finding = unscanned | matched(Place) | solid | taken(by: Orbit)

pub data Prediction { ratio: Ratio, place: Place, finding: Finding }

// Where the gap might be, if the trial moon is only nearly right.
pub fn leeway(trial: Orbit, ratio: Ratio) -> Strip {
  reach = tolerance * ticks_per_step(ratio)
  Strip { from: dust_lap(trial, ratio) - reach, to: dust_lap(trial, ratio) + reach }
}

// The named moon that cleared this gap.
pub fn Notebook.owner(self, gap: Place) -> Orbit? { @moons.first_where(moon => clears(moon, gap)) }

pub fn Notebook.unexplained_gaps(self) -> List<Place> { @gaps.filter(gap => @owner(gap) is none) }

pub fn Notebook.has_scanned(self, place: Place) -> Bool {
  claim result == any scan in @scans { scan.from <= place <= scan.to }

  @scans.any(scan => scan.has(place))
}

// This is none if the gap might lie off the edge of the ring, where no scan could look for it.
pub fn Notebook.finding(self, trial: Orbit, ratio: Ratio) -> Finding? {
  // A rhythm that's 0.04 hours or more inside the ring always has a finding.
  claim if inner_edge + 4 * ticks_per_hundredth
      <= dust_lap(trial, ratio)
      <= outer_edge - 4 * ticks_per_hundredth {
    result is not none
  }

  // A match is a measured gap that no named moon clears, and whose moon would be near the trial.
  claim if result is some(:matched(gap)) {
    @gaps.has(gap)
      and (gap * ratio.dust_laps - trial * ticks_per_hundredth * ratio.moon_laps).abs()
        <= 5 * ticks_per_hundredth * ratio.moon_laps
      and every moon in @moons { not clears(moon, gap) }
  }

  expected = leeway(trial, ratio)
  if @gaps.first_where(gap => expected.has(gap)) is some(gap) {
    return if @owner(gap) is some(moon) { Finding.taken(moon) } else { Finding.matched(gap) }
  }

  if expected.from < inner_edge or expected.to > outer_edge { return none }
  if expected.is_covered_by(@scans) { Finding.solid } else { Finding.unscanned }
}

pub fn Notebook.predictions(self, trial: Orbit) -> List<Prediction> {
  Ratio.all.filter_map(ratio => {
    finding = try @finding(trial, ratio)
    place = if finding is :matched(gap) { gap } else { try Place.of(dust_lap(trial, ratio)) }
    Prediction { ratio, place, finding }
  })
}

pub fn Notebook.match_count(self, trial: Orbit) -> Int {
  @predictions(trial).count(prediction => prediction.finding is :matched(_))
}

// Whether this orbit has been named in vain, or one so close that it explained a gap the same way.
pub fn Notebook.has_missed(self, trial: Orbit) -> Bool {
  @misses.has(trial) or @misses.any(miss => Ratio.all.any(ratio => {
    @finding(trial, ratio) is some(:matched(gap)) and leeway(miss, ratio).has(gap)
  }))
}

// Whether what's been seen shows that no moon is still hiding at this orbit.
pub fn Notebook.rules_out(self, trial: Orbit) -> Bool {
  @has_missed(trial) or Ratio.all.any(ratio => @finding(trial, ratio) is some(:solid | :taken(_)))
}

// Another orbit that isn't ruled out, and that would clear all the gaps that this one matches.
pub fn Notebook.rival(self, trial: Orbit) -> Orbit? {
  matched = @predictions(trial).filter(prediction => prediction.finding is :matched(_))
  suspects((try matched.first()).place).first_where(other => {
    findings = @predictions(other).map(prediction => prediction.finding)
    not is_near(other, trial)
      and not @rules_out(other)
      and matched.all(mine => findings.has(mine.finding))
  })
}

// Whether what's been seen leaves no doubt that a moon is hiding at this orbit.
pub fn Notebook.is_certain(self, trial: Orbit, moon_count: Size) -> Bool {
  if @rules_out(trial) or @match_count(trial) == 0 { return false }
  Ratio.all.any(ratio => @finding(trial, ratio) is some(:matched(gap)) and @leaves_only(ratio, gap))
    or (moon_count - @moons.size == 1 and @rival(trial) is none)
}

// Whether the gap's suspects by all the other ratios are ruled out.
pub fn Notebook.leaves_only(self, ratio: Ratio, gap: Place) -> Bool {
  Ratio.all.all(other => {
    orbit = suspect(gap, other) else return true
    other == ratio or @rules_out(orbit)
  })
}

// A scan that's aimed at a prediction is never wasted, and if there's no gap, the orbit is out.
pub proof fn checking_a_prediction_settles_it(
  before: Notebook,
  after: Notebook,
  trial: Orbit,
  ratio: Ratio,
  aim: Place,
) {
  require before.finding(trial, ratio) == some(:unscanned) and aim == dust_lap(trial, ratio)
  require after.scans.has(Strip.around(aim))
  claim after.finding(trial, ratio) is some(:matched(_) | :solid | :taken(_))
  claim after.rules_out(trial) or any gap in after.gaps { Strip.around(aim).has(gap) }
}

// One wrong idea never costs two misses: once a gap has been blamed on the wrong ratio, no other
// orbit that explains it by that ratio is left standing.
pub proof fn one_mistake_costs_one_miss(notes: Notebook, miss: Orbit, trial: Orbit, ratio: Ratio) {
  require notes.misses.has(miss) and notes.finding(miss, ratio) is some(:matched(_))
  require notes.finding(trial, ratio) == notes.finding(miss, ratio)
  claim notes.rules_out(trial)
}
