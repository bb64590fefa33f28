import ./dealer { deal }

test "any record at all leaves a bench that agrees with its survey" (record: Record) {
  var survey = Survey(deal(record.sky).system, record.sky.level.scan_limit)
  bench = record.replay(edit survey)
  expect bench.slots.count(slot => slot is :named(_)) == survey.notes.moons.size
  expect bench.slots.any(slot => slot.is_open()) == (survey.stage() == :searching)
  has_work = survey.stage() == :searching and not survey.notes.unexplained_gaps().is_empty()
  expect (bench.gap is not none) == has_work
}
