import ./dealer { SkyId }
import ./helpers { begun_sky, random_game, random_tour }
import ./tour { TourNumber }

fn expect_nothing_given_back(my_moments: [Play], their_moments: [Play]) {
  deals = Deals(my_moments[0].record().id())
  for my_moment in 0..my_moments.size by 16 {
    for their_moment in 0..their_moments.size by 16 {
      (mine, theirs) = (my_moments[my_moment], their_moments[their_moment])
      joined = deals.restore(mended(theirs.record(), mine.record(), deals))
      for tab in [mine, theirs] {
        expect joined.survey.miss_count() >= tab.survey.miss_count()
        expect joined.scans_used() >= tab.scans_used()
          or joined.survey.miss_count() > tab.survey.miss_count()
        expect deals.restore(mended(joined.record(), tab.record(), deals)) == joined
      }
    }
  }
}

test "when one save of a tour lands on another, nothing is given back, and the tabs come to agree" (
  number: TourNumber,
  seeds: (u32, u32),
) {
  expect_nothing_given_back(random_tour(number, seeds.0), random_tour(number, seeds.1))
}

test "when one save of a sky lands on another, nothing is given back, and the tabs come to agree" (
  sky: SkyId,
  seeds: (u32, u32),
) {
  expect_nothing_given_back(random_game(sky, seeds.0), random_game(sky, seeds.1))
}

fn with_trial(record: Record, orbit: Int) -> Record { Record { ..record, trials: [orbit] } }

test "a game that's put back keeps its own trial moon, unless the other tab was playing that game" {
  (earlier, other_game) = (with_trial(begun_sky(:solo, 1), 2000), begun_sky(:solo, 2))
  mine = with_trial(earlier, 3000)
  var memory = Memory { open_game: mine, journal: Journal { games: [mine] } }
  (carried_along, moved_back) =
    (Journal { games: [earlier, other_game] }, Journal { games: [other_game, earlier] })
  expect memory.put_back(mine, carried_along) is none

  memory.replaced[mine.id()] = earlier
  expect memory.put_back(mine, carried_along)?.bench.held_trial() == some(3000)
  expect memory.put_back(mine, moved_back)?.bench.held_trial() == some(2000)
  expect memory.put_back(mine, Journal { games: [mine, other_game] }) is none
}

test "a move that's still to be saved goes after another tab's, and keeps its player's trial moon" {
  saved = begun_sky(:solo, 1)
  memory = Memory { open_game: saved, journal: Journal { games: [saved] } }
  mine = Record { ..saved, steps: saved.steps + [:scanned(70_000)], trials: [3000] }
  theirs = Record { ..saved, steps: saved.steps + [:scanned(80_000)], trials: [2000] }
  deals = Deals(saved.id())
  expect memory.follow(mine, memory.journal, deals) is none

  both = Record { ..theirs, steps: theirs.steps + [:scanned(70_000)] }
  expect memory.follow(mine, Journal { games: [theirs] }, deals) == some(both)
  expect with_own_trials(both, mine) == some(with_trial(both, 3000))
}
