// Games for the tests to look through: some that are barely begun, and a careless player's.
import random { Rng }
import ./dealer { Deal, Level, SkyId, deal }
import ./game_id { GameId }
import ./play { Play }
import ./record { Record, Step }
import ./resonance {
  Orbit, inner_edge, innermost_orbit, outer_edge, outermost_orbit, suspects, ticks_per_hour,
}
import ./tour { TourNumber }

// For when any move will do. This is a scan at 10.00 hours.
pub const any_scan = Step.scanned(10 * ticks_per_hour)

// A game with one move, which is enough for it to be kept.
pub fn begun(id: GameId) -> Record { Record { ..Record(id), steps: [any_scan] } }

pub fn begun_sky(level: Level, number: Int) -> Record { begun(:single(SkyId { level, number })) }

pub fn begun_skies(level: Level, first: Int, last: Int) -> List<Record> {
  List.filled_by(last - first + 1, index => begun_sky(level, first + index))
}

// The game as it starts, and after each move. It goes on pressing things after the end.
pub fn random_game(sky: SkyId, seed: u32) -> List<Play> {
  dealt = deal(sky)
  var rng = random.stream(seed, sky.number)
  var play = Play.restore_sky(Record { sky }, dealt.system)
  var moments: List<Play> = [play]
  for _ in 0..60 {
    make_random_move(edit play, dealt, edit rng)
    moments.push(play)
  }

  moments
}

// Most moves follow a clue, and some peek at a moon, or else few games would get anywhere.
fn make_random_move(edit play: Play, dealt: Deal, edit rng: Rng) {
  notes = play.survey.notes
  match rng.below(100) {
    0..=11 => if rng.choice(dealt.smudges) is some(smudge) { _ = play.scan(smudge) }
    12..=17 => _ = play.scan(inner_edge + rng.below(outer_edge - inner_edge + 1))
    18..=32 => {
      trial = play.bench.held_trial() else return
      if rng.choice(notes.predictions(trial)) is some(prediction) {
        _ = play.scan(prediction.place)
      }
    }
    33..=39 => if rng.choice(notes.unexplained_gaps()) is some(gap) { play.study(gap) }
    40..=59 => {
      gap = play.bench.gap else return
      if rng.choice(suspects(gap)) is some(orbit) { play.place_trial(orbit) }
    }
    60..=63 => play.place_trial(innermost_orbit + rng.below(outermost_orbit - innermost_orbit + 1))
    64..=75 => {
      moon = rng.choice(dealt.system.moons) else return
      play.place_trial(Orbit.of(moon - 6 + rng.below(13)) else moon)
      if rng.chance(0.7) { _ = play.name_orbit() }
    }
    76..=90 => play.hold(rng.below(play.bench.slots.size))
    91..=98 => _ = play.name_orbit()
    else => if rng.chance(0.3) { play.give_up() }
  }
}

pub fn tour_deals(number: TourNumber) -> List<Deal> {
  Level.all.map(level => deal(SkyId { level, number }))
}

// The same for a tour. The player peeks more often, or else few tours would reach the last stop.
pub fn random_tour(number: TourNumber, seed: u32) -> List<Play> {
  deals = tour_deals(number)
  systems = deals.map(dealt => dealt.system)
  var rng = random.stream(seed, number)
  var play = Play.restore_game(Record(:tour(number)), systems)
  var moments: List<Play> = [play]
  for _ in 0..80 {
    dealt = deals[Int(play.sky.level)]
    if rng.chance(0.2) {
      play.fly_on(systems)
    } else if rng.chance(0.12) and rng.choice(dealt.system.moons) is some(moon) {
      play.place_trial(moon)
      if not play.survey.notes.moons.has(moon) { _ = play.name_orbit() }
    } else {
      make_random_move(edit play, dealt, edit rng)
    }

    moments.push(play)
  }

  moments
}
