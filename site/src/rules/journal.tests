import ./dealer { SkyId }
import ./helpers { begun_sky }

test "the oldest game is dropped, but its stars are kept" {
  var journal = Journal {}
  for number in 1..=31 {
    journal.keep(begun_sky(:trio, number), if number == 1 { 3 } else { 1 })
  }

  expect journal.games.size == 30 and journal.games[0].sky.number == 2
  expect journal.best(:trio) == 3 and journal.best(:duet) == 0
}

fn tour_at_second_stop(number: Int) -> Record { Record.of_tour(number, [[:named(0, 1849)]], []) }

test "a tour is one kept game, apart from its stops' single skies, and earns no level a star" {
  var journal = Journal {}
  single = Record { sky: SkyId { level: :duet, number: 1 }, steps: [:gave_up] }
  journal.keep(Record { ..Record(:tour(1)), trials: [2000] }, 0)
  journal.keep(single, 0)
  journal.keep(tour_at_second_stop(1), 3)
  expect journal.games == [single, tour_at_second_stop(1)]
  expect Level.all.all(level => journal.best(level) == 0)

  for number in 2..=30 { journal.keep(tour_at_second_stop(number), 0) }
  expect journal.games.size == 30 and journal.games[0] == tour_at_second_stop(1)
  journal.keep(single, 0)
  expect journal.record_of(:tour(1)) == Record(:tour(1))
}

test "the best tour has the most moons, then stars, then the fewest scans, and outlasts its game" {
  var journal = Journal {}
  for ((moons, stars, scans), is_best) in [
    ((1, 0, 2), true), ((0, 0, 0), false), ((9, 0, 30), true), ((10, 1, 30), true),
    ((9, 0, 5), false), ((10, 2, 29), true), ((10, 1, 20), false), ((10, 2, 30), false),
    ((10, 2, 12), true),
  ] {
    (score, before) = (TourScore { moons, stars, scans }, journal.best_tour)
    journal.note_ended_tour(score)
    expect journal.best_tour == if is_best { some(score) } else { before }
  }

  for number in 1..=31 { journal.keep(tour_at_second_stop(number), 0) }
  expect journal.best_tour == some(TourScore { moons: 10, stars: 2, scans: 12 })
}

// A scan in a sky, which gives a record that no other turn does.
fn scan_in(journal: Journal, number: u8, turn: Int) -> Journal {
  var next = journal
  next.keep(
    Record {
      sky: SkyId { level: :solo, number: Int(number) % 50 },
      steps: [:scanned(60_000 + turn)],
    },
    0,
  )
  next
}

test "a game counts as pushed out once it's been dropped, and never for one crossed save" (
  earlier: List<u8>,
  mine: u8,
  later: List<u8>,
) {
  var before = Journal {}
  for turn, number in List.filled_by(30, index => u8(index)) + earlier {
    before = scan_in(before, number, turn)
  }

  seen = scan_in(before, mine, 10_000)
  id = seen.games[29].id()
  for theirs in u8(0)..50 {
    expect not scan_in(before, theirs, 10_001).has_pushed_out(id, seen)
  }

  var found = seen
  for turn, number in later + List.filled_by(50, index => u8(index)) {
    if number % 50 == mine % 50 { continue }
    found = scan_in(found, number, 20_000 + turn)
    expect found.has_pushed_out(id, seen) == (found.find(id) is none)
  }
}
