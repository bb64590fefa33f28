import ./dealer { Level, SkyId, deal }
import ./system { System }

// Moons at 22.43 and 29.47 hours, as in duet-1, listed longest first to tell order from lap.
fn duet() -> Survey {
  Survey(System.of([2947, 2243]) else panic("they're far apart"), 9)
}

// The inner moon's 3:1 gap, at 7.4767 hours. By 5:2, its moon would be at 18.6917.
const gap = 44_860
const by_five_to_two = Fit { gap, ratio: :five_to_two }
const inner_moon = Cause { moon: 2243, ratio: :three_to_one }

test "a miss fits a gap within 0.05 hours of the exact orbit" {
  var survey = duet()
  _ = survey.scan(gap)
  survey.give_up()
  for miss in [1865, 1869, 1874] {
    expect lesson(survey, miss) == :wrong_ratio(by_five_to_two, inner_moon)
  }

  for miss in [1864, 1875] { expect lesson(survey, miss) == :no_fit(2243) }
}

test "a miss that's exactly 0.05 hours from a gap's orbit still fits that gap" {
  var survey = Survey(System.of([2400]) else panic("a lone moon is fair"), 9)
  _ = survey.scan(48_000)
  for miss in [1995, 2005] { expect lesson(survey, miss) is :wrong_ratio(_, _) }
  for miss in [1994, 2006] { expect lesson(survey, miss) is :no_fit(_) }
}

test "a gap counts once it's scanned, and its cause is told once that moon is named" {
  var survey = duet()
  expect survey.name_orbit(1869) == :missed
  expect lesson(survey, 1869) == :no_fit(none)
  _ = survey.scan(gap)
  expect lesson(survey, 1869) == :wrong_ratio(by_five_to_two, none)

  var other_named = copy survey
  _ = other_named.name_orbit(2947)
  expect lesson(other_named, 1869) == :wrong_ratio(by_five_to_two, none)
  _ = survey.name_orbit(2243)
  expect lesson(survey, 1869) == :wrong_ratio(by_five_to_two, inner_moon)
}

test "the nearest moon waits for the end, and a tie goes to the shorter lap" {
  named = each(2243, 2947)
  var survey = duet()
  _ = survey.name_orbit(named)
  for miss in [2200, 2595, 3000] { expect lesson(survey, miss) == :no_fit(none) }
  survey.give_up()
  expect lesson(survey, 2595) == :no_fit(2243) and lesson(survey, 2596) == :no_fit(2947)
}

// In quartet-14, 36.10 fits the gap at 12.02 hours by 3:1, and the one at 14.44 by 5:2.
test "a lesson takes the gap with the shortest lap, even if only another gap's moon is named" {
  system = deal(SkyId { level: :quartet, number: 14 }).system
  var survey = Survey(system, 14)
  for aim in each([72_180, 86_520], [86_520, 72_180]) { _ = survey.scan(aim) }
  [inner, outer] = survey.notes.gaps.sorted() else panic("each scan finds one gap")
  _ = survey.name_orbit(cause_of(outer, system.moons)?.moon else panic("a gap has a moon"))
  expect lesson(survey, 3610) == :wrong_ratio(Fit { gap: inner, ratio: :three_to_one }, none)
}
