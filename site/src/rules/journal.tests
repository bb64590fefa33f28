import ./dealer { deal }

test "any record at all leaves a bench that agrees with its survey" (record: Record) {
  var survey = Survey(deal(record.sky).system, record.sky.level.scan_limit)
  bench = record.replay(edit survey)
  expect bench.slots.count(slot => slot is :named(_)) == survey.notes.moons.size
  expect bench.slots.any(slot => slot.is_open()) == (survey.stage() == :searching)
  has_work = survey.stage() == :searching and not survey.notes.unexplained_gaps().is_empty()
  expect (bench.gap is not none) == has_work
}

test "the oldest game is dropped, but its stars are kept" {
  var journal = Journal {}
  for number in 1..=31 {
    record = Record { sky: SkyId { level: :trio, number }, steps: [:scanned(60_000)] }
    journal.keep(record, if number == 1 { 3 } else { 1 })
  }

  expect journal.games.size == 30 and journal.games[0].sky.number == 2
  expect journal.best(:trio) == 3 and journal.best(:duet) == 0
}

fn tour_at_second_stop(number: Int) -> Record {
  Record { sky: SkyId { level: :duet, number }, earlier_stops: some([[:named(0, 1849)]]) }
}

test "a tour is one kept game, apart from its stops' single skies, and earns no level a star" {
  var journal = Journal {}
  single = Record { sky: SkyId { level: :duet, number: 1 }, steps: [:gave_up] }
  journal.keep(Record { ..Record(:tour(1)), trials: [2000] }, 0)
  journal.keep(single, 0)
  journal.keep(tour_at_second_stop(1), 3)
  expect journal.games == [single, tour_at_second_stop(1)]
  expect Level.all.all(level => journal.best(level) == 0)

  for number in 2..=30 { journal.keep(tour_at_second_stop(number), 0) }
  expect journal.games.size == 30 and journal.games[0] == tour_at_second_stop(1)
  journal.keep(single, 0)
  expect journal.record_of(:tour(1)) == Record(:tour(1))
}
