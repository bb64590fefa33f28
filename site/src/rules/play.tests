import json
import ./bench { Slot }
import ./dealer { SkyNumber, deal }
import ./helpers { random_game }

test "a game that's saved after any move is restored just as it was" (sky: SkyId, seed: u32) {
  system = deal(sky).system
  for play in random_game(sky, seed) {
    saved = json.encode(play.record())
    expect Play.restore_sky(json.decode<Record>(saved), system) == play
  }
}

test "the bench agrees with the survey after every move" (sky: SkyId, seed: u32) {
  moons = deal(sky).system.moons
  for play in random_game(sky, seed) {
    (slots, notes) = (play.bench.slots, play.survey.notes)
    named = slots.filter(slot => slot is :named(_)).filter_map(slot => slot.orbit())
    expect named.sorted() == notes.moons.sorted()
    if play.is_over() {
      expect slots.filter_map(slot => slot.orbit()).sorted() == moons.sorted()
      expect play.bench.gap is none and not slots.any(slot => slot.is_open())
    } else {
      expect slots[play.bench.held].is_open() and not slots.any(slot => slot is :overlooked(_, _))
      unexplained = notes.unexplained_gaps()
      expect if play.bench.gap is some(gap) { unexplained.has(gap) } else { unexplained.is_empty() }
    }
  }
}

test "random games end in every way, even with four moons" {
  sky = SkyId { level: :quartet, number: 42 }
  endings = List.filled_by(200, seed => random_game(sky, u32(seed))[60].survey)
  expect endings.count(survey => survey.stage() == :won) >= 10
  expect endings.count(survey => survey.notes.misses.size == 2) >= 10
  expect endings.count(survey => survey.stage() == :lost and survey.notes.misses.size < 2) >= 10
  expect endings.count(survey => survey.scans_left() == 0) >= 5
}

// Where a slot's trial is put, by one of the sky's moons. An error of 6 is just too far.
data Guess { moon: Index, error: Error }
type Index = Int where 0 <= it < 4
type Error = Int where -6 <= it <= 6

fn check_letters(before: [Slot], lost: Play, moons: [Orbit]) {
  expect lost.survey.stage() == :lost
  shown = lost.bench.slots.filter_map(slot => slot.orbit())
  expect shown.sorted() == moons.sorted()
  var guessed = List<Orbit>()
  for letter, slot in before {
    orbit = slot.orbit() else continue
    moon = moons.first_where(moon => (moon - orbit).abs() <= 5) else continue
    if slot is :trial(_) and (before.has(:named(moon)) or guessed.has(moon)) { continue }
    expect shown[letter] == moon
    guessed.push(moon)
  }

  others = shown.filter(moon => not guessed.has(moon))
  expect others == others.sorted()
}

test "a random game's loss letters its moons by the trials that stood" (sky: SkyId, seed: u32) {
  moments = random_game(sky, seed)
  end = moments.find_where(play => play.survey.stage() == :lost) else return
  bench = moments[end - 1].bench
  var before = copy bench.slots

  // One random move may both place a trial and miss with it.
  if moments[end].survey.notes.misses.get(1) is some(miss) { before[bench.held] = :trial(miss) }
  for play in moments[end..] { check_letters(before, play, deal(sky).system.moons) }
}

// The named moon's slot may have a trial too, as it does when another tab named it.
test "any saved loss letters its moons by its trials" (
  number: SkyNumber,
  guesses: [Guess?; 4],
  named: (Index, Index)?,
) {
  sky = SkyId { level: :quartet, number }
  system = deal(sky).system
  trials = guesses.map(guess => Orbit.of(system.moons[(try guess).moon] + (try guess).error))
  var steps = List<Step>()
  if named is some((slot, moon)) { steps.push(:named(slot, system.moons[moon])) }
  before = Play.restore_sky(Record { sky, steps, trials }, system).bench.slots
  for letter, trial in trials {
    if trial is some(orbit) and before[letter].is_open() { expect before[letter] == :trial(orbit) }
  }

  steps.push(:gave_up)
  lost = Play.restore_sky(Record { sky, steps, trials }, system)
  check_letters(before, lost, system.moons)
  expect Play.restore_sky(lost.record(), system) == lost
}
