import json
import ./dealer { deal }
import ./helpers { random_game }

test "a game that's saved after any move is restored just as it was" (sky: SkyId, seed: u32) {
  system = deal(sky).system
  for play in random_game(sky, seed) {
    saved = json.encode(play.record())
    expect Play.resume(json.decode<Record>(saved), system) == play
  }
}

test "the bench agrees with the survey after every move" (sky: SkyId, seed: u32) {
  moons = deal(sky).system.moons
  for play in random_game(sky, seed) {
    (slots, notes) = (play.bench.slots, play.survey.notes)
    named = slots.filter(slot => slot is :named(_)).filter_map(slot => slot.orbit())
    expect named.sorted() == notes.moons.sorted()
    if play.is_over() {
      expect slots.filter_map(slot => slot.orbit()).sorted() == moons.sorted()
      expect play.bench.gap is none and not slots.any(slot => slot.is_open())
    } else {
      expect slots[play.bench.held].is_open() and not slots.any(slot => slot is :overlooked(_))
      unexplained = notes.unexplained_gaps()
      expect if play.bench.gap is some(gap) { unexplained.has(gap) } else { unexplained.is_empty() }
    }
  }
}

test "random games end in every way, even with four moons" {
  sky = SkyId { level: :quartet, number: 42 }
  endings = List.filled_by(200, seed => random_game(sky, u32(seed))[60].survey)
  expect endings.count(survey => survey.stage() == :won) >= 10
  expect endings.count(survey => survey.notes.misses.size == 2) >= 10
  expect endings.count(survey => survey.stage() == :lost and survey.notes.misses.size < 2) >= 10
  expect endings.count(survey => survey.scans_left() == 0) >= 5
}
