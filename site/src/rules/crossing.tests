import ./dealer { SkyId, deal }
import ./helpers { random_game, random_tour, tour_deals }
import ./tour { TourNumber }

fn expect_nothing_given_back(my_moments: [Play], their_moments: [Play], systems: [System]) {
  for my_moment in 0..my_moments.size by 16 {
    for their_moment in 0..their_moments.size by 16 {
      (mine, theirs) = (my_moments[my_moment], their_moments[their_moment])
      joined = Play.restore_game(mended(theirs.record(), mine.record(), systems), systems)
      for tab in [mine, theirs] {
        expect joined.survey.miss_count() >= tab.survey.miss_count()
        expect joined.scans_used() >= tab.scans_used()
          or joined.survey.miss_count() > tab.survey.miss_count()
        expect Play.restore_game(mended(joined.record(), tab.record(), systems), systems) == joined
      }
    }
  }
}

test "when one save of a tour lands on another, nothing is given back, and the tabs come to agree" (
  number: TourNumber,
  seeds: (u32, u32),
) {
  systems = tour_deals(number).map(dealt => dealt.system)
  expect_nothing_given_back(random_tour(number, seeds.0), random_tour(number, seeds.1), systems)
}

test "when one save of a sky lands on another, nothing is given back, and the tabs come to agree" (
  sky: SkyId,
  seeds: (u32, u32),
) {
  expect_nothing_given_back(random_game(sky, seeds.0), random_game(sky, seeds.1), [
    deal(sky).system,
  ])
}
