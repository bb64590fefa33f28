import ./resonance { ticks_per_hour }

fn at(hours: Int) -> Place { hours * ticks_per_hour }

fn having_found(hours: [Int]) -> Notebook {
  Notebook { scans: hours.map(hour => Strip.around(at(hour))), gaps: hours.map(at) }
}

test "studying a gap picks up the moon that explains it, or else a spare one" {
  notes = having_found([8, 12, 13])
  var bench = Bench(3)
  bench.place(2400)
  bench.study(at(13), notes)
  expect bench.held == 1
  bench.study(at(8), notes)
  expect bench.held == 0
}

test "with no spare moon, the one with the least support is picked up" {
  var bench = Bench(2)
  bench.place(2400)
  bench.hold(1)
  bench.place(3000)
  bench.hold(0)
  bench.study(at(13), having_found([8, 12, 13]))
  expect bench.held == 1
}

test "a gap that turns up while testing a trial moon doesn't take that moon out of hand" {
  var bench = Bench(2)
  bench.notice(at(12), Strip.around(at(12)), having_found([12]))
  bench.place(2420)
  bench.notice(at(8), Strip.around(at(8)), having_found([8, 12]))
  expect bench.held == 0 and bench.gap == some(at(12))
  bench.notice(at(11), Strip.around(at(11)), having_found([8, 11, 12]))
  expect bench.gap == some(at(11))
}

test "a named moon stays put, and the next unexplained gap comes up" {
  var bench = Bench(2)
  bench.settle(2400, Notebook { ..having_found([12, 13]), moons: [2400] })
  bench.hold(0)
  bench.place(2600)
  expect bench.slots == [:named(2400), :trial(2600)] and bench.gap == some(at(13))
}

expect [2382, 2384, 2416, 2418].map(orbit => snapped(orbit, having_found([12])))
  == [2382, 2400, 2400, 2418]
