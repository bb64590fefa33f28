// An orbit that the notebook is certain of has a moon. The moon that cleared a gap is one of its
// suspects and is never ruled out, so if only one suspect is left standing, that's the moon.
part of survey

spec fn Survey.hides(self, moon: Orbit) -> Bool {
  @system.moons.has(moon) and not @notes.moons.has(moon)
}

pub proof fn certain_orbit_has_a_moon(survey: Survey, trial: Orbit) {
  require survey.notes.is_certain(trial, survey.moon_count())
  claim any moon in survey.system.moons { survey.hides(moon) and is_near(trial, moon) }

  spec notes = survey.notes
  if Ratio.all.first_where(
    ratio => notes.finding(trial, ratio) is some(:matched(gap)) and notes.leaves_only(ratio, gap)
  ) is some(ratio) {
    if notes.finding(trial, ratio) is some(:matched(gap)) {
      last_ratio_is_right(survey, trial, ratio, gap)
    }
  } else {
    win_follows_from_the_count(survey)
    if survey.system.moons.first_where(moon => not notes.moons.has(moon)) is some(last) {
      no_other_moon_hides(survey, last)
      last_moon_is_a_rival(survey, trial, last)
    }
  }
}

proof fn last_ratio_is_right(survey: Survey, trial: Orbit, ratio: Ratio, gap: Place) {
  require survey.notes.finding(trial, ratio) == some(:matched(gap))
  require survey.notes.leaves_only(ratio, gap)
  claim any moon in survey.system.moons { survey.hides(moon) and is_near(trial, moon) }

  if survey.system.moons.first_where(moon => clears(moon, gap)) is some(moon) {
    right_orbit_is_never_ruled_out(survey, moon, moon)
    prove dust_lap(moon, ratio) == gap
    prove is_near(trial, moon)
  }
}

proof fn no_other_moon_hides(survey: Survey, last: Orbit) {
  require survey.hides(last) and survey.moon_count() - survey.notes.moons.size == 1
  claim every moon in survey.system.moons { moon == last or survey.notes.moons.has(moon) }

  pigeonhole(survey.notes.moons + [last], moon => moon, survey.system.moons)
}

// The last moon cleared every unexplained gap, so it's a rival to any wrong orbit that matches one.
proof fn last_moon_is_a_rival(survey: Survey, trial: Orbit, last: Orbit) {
  require survey.hides(last) and survey.notes.match_count(trial) > 0
  require every moon in survey.system.moons { moon == last or survey.notes.moons.has(moon) }
  claim is_near(trial, last) or survey.notes.rival(trial) is not none

  right_orbit_is_never_ruled_out(survey, last, last)
  prove every prediction in survey.notes.predictions(trial) {
    if prediction.finding is :matched(gap) { survey.notes.gaps.has(gap) and clears(last, gap) }
  }

  prove every gap in survey.notes.gaps {
    if clears(last, gap) {
      survey.notes.predictions(last).map(prediction => prediction.finding).has(:matched(gap))
    }
  } by {
    moon_matches_its_gap(survey, last, gap)
  }

  spec matched =
    survey.notes.predictions(trial).filter(prediction => prediction.finding is :matched(_))
  prove matched.size > 0
  prove matched[0].finding == :matched(matched[0].place)
  prove suspects(matched[0].place).has(last)
  spec findings = survey.notes.predictions(last).map(prediction => prediction.finding)
  prove matched.all(mine => findings.has(mine.finding))
}

proof fn moon_matches_its_gap(survey: Survey, moon: Orbit, gap: Place) {
  require survey.hides(moon) and survey.notes.gaps.has(gap) and clears(moon, gap)
  claim any prediction in survey.notes.predictions(moon) { prediction.finding == :matched(gap) }

  if Ratio.all.first_where(ratio => dust_lap(moon, ratio) == gap) is some(ratio) {
    prediction_holds(survey, moon, moon, ratio)
    match_is_the_moons_own(survey, moon, moon, ratio)
    prove survey.notes.finding(moon, ratio) == some(:matched(gap))
  }
}

// So the advice that only one ratio is left for a gap leads to a moon.
pub proof fn last_suspect_is_a_moon(survey: Survey, gap: Place, orbit: Orbit) {
  require survey.notes.gaps.has(gap) and survey.notes.owner(gap) is none
  require suspects(gap).filter(other => not survey.notes.rules_out(other)) == [orbit]
  claim survey.hides(orbit)

  if survey.system.moons.first_where(moon => clears(moon, gap)) is some(moon) {
    right_orbit_is_never_ruled_out(survey, moon, moon)
  }
}
