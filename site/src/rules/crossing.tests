import ./helpers { random_tour, tour_deals }
import ./tour { TourNumber }

test "when one save of a tour lands on another, nothing is given back, and the tabs come to agree" (
  number: TourNumber,
  seeds: (u32, u32),
) {
  systems = tour_deals(number).map(dealt => dealt.system)
  (my_moments, their_moments) = (random_tour(number, seeds.0), random_tour(number, seeds.1))
  for my_moment in 0..=80 by 16 {
    for their_moment in 0..=80 by 16 {
      (mine, theirs) = (my_moments[my_moment], their_moments[their_moment])
      joined = Play.restore(mended(theirs.record(), mine.record(), systems), systems)
      for tab in [mine, theirs] {
        expect joined.survey.miss_count() >= tab.survey.miss_count()
        expect joined.scans_used() >= tab.scans_used()
          or joined.survey.miss_count() > tab.survey.miss_count()
        expect Play.restore(mended(joined.record(), tab.record(), systems), systems) == joined
      }
    }
  }
}
