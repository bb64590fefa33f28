import ./dealer { SkyId }
import ./helpers { random_game, random_tour }
import ./play { Play }
import ./tour { TourNumber }

fn expect_nothing_given_back(my_moments: [Play], their_moments: [Play]) {
  deals = Deals(my_moments[0].record().id())
  for my_moment in 0..my_moments.size by 16 {
    for their_moment in 0..their_moments.size by 16 {
      (mine, theirs) = (my_moments[my_moment], their_moments[their_moment])
      joined = deals.restore(mended(theirs.record(), mine.record(), deals))
      for tab in [mine, theirs] {
        expect joined.survey.miss_count() >= tab.survey.miss_count()
        expect joined.scans_used() >= tab.scans_used()
          or joined.survey.miss_count() > tab.survey.miss_count()
        expect deals.restore(mended(joined.record(), tab.record(), deals)) == joined
      }
    }
  }
}

test "when one save of a tour lands on another, nothing is given back, and the tabs come to agree" (
  number: TourNumber,
  seeds: (u32, u32),
) {
  expect_nothing_given_back(random_tour(number, seeds.0), random_tour(number, seeds.1))
}

test "when one save of a sky lands on another, nothing is given back, and the tabs come to agree" (
  sky: SkyId,
  seeds: (u32, u32),
) {
  expect_nothing_given_back(random_game(sky, seeds.0), random_game(sky, seeds.1))
}
