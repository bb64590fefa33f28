import json
import ./helpers { any_scan, random_tour, tour_deals }
import ./notebook { Notebook }
import ./play { Play }
import ./record { Record }

// A tour as the rules tell it, kept up by watching what each move adds to the notebook.
data Model { stop: Int = 0, scans_left: Int = 4, misses: Int = 0 }

test "a random tour carries its scans and its misses from stop to stop" (
  number: TourNumber,
  seed: u32,
) {
  (moments, deals) = (random_tour(number, seed), tour_deals(number))
  var model = Model {}
  for at in 1..moments.size {
    (before, play) = (moments[at - 1], moments[at])
    notes = play.survey.notes
    if play.sky == before.sky {
      model.scans_left -= notes.scans.size - before.survey.notes.scans.size
      model.misses += notes.misses.size - before.survey.notes.misses.size
    } else {
      expect before.survey.notes.moons.sorted() == deals[model.stop].system.moons.sorted()
      expect notes.scans.is_empty() and notes.misses.is_empty() and notes.moons.is_empty()
      expect play.bench.slots.all(slot => slot == :empty)
      model.stop += 1
      model.scans_left += [4, 6, 9, 11][model.stop]
    }

    expect play.sky.code() == "{["solo", "duet", "trio", "quartet"][model.stop]}-{number}"
    expect play.survey.scans_left() == model.scans_left
    expect play.scans_used() + model.scans_left == [4, 10, 19, 30][model.stop]
    has_given_up = play.record().steps.has(:gave_up)
    expect (play.survey.stage() == :lost) == (model.misses == 2 or has_given_up)
    expect (play.onward() is not none) == (model.stop < 3 and notes.moons.size == model.stop + 1)
  }
}

test "random tours end in every way" {
  endings = List.filled_by(300, seed => random_tour(1, u32(seed))[80])
  is_complete = endings.map(play => play.survey.stage() == :won and play.onward() is none)
  expect is_complete.count(it => it) >= 10
  for level in Level.all {
    expect endings.count(play => play.sky.level == level and play.survey.stage() == :lost) >= 3
  }

  expect endings.count(play => play.survey.earlier_misses == 1 and play.survey.miss_count() == 2)
    >= 10
}

test "there's no flying on from a single sky" {
  systems = tour_deals(1).map(dealt => dealt.system)
  var play = Play.restore_sky(Record { sky: Tour(1).sky(), steps: [:named(0, 1849)] }, systems[0])
  play.fly_on(systems)
  expect play.survey.stage() == :won and play.sky.code() == "solo-1"
}

test "a tour that's saved after any move is restored just as it was" (
  number: TourNumber,
  seed: u32,
) {
  systems = tour_deals(number).map(dealt => dealt.system)
  for play in random_tour(number, seed) {
    saved = json.encode(play.record())
    expect Play.restore_game(json.decode<Record>(saved), systems) == play
  }
}

test "a record can't skip a stop, and a later stop's moves aren't played at an earlier one" {
  systems = tour_deals(1).map(dealt => dealt.system)
  record = Record {
    ..Record.of_tour(1, [[:named(0, 1849)], [:named(0, 2243)]], [any_scan, :gave_up]),
    trials: [2000],
  }

  play = Play.restore_game(record, systems)
  expect play.sky.code() == "duet-1" and play.survey.stage() == :searching
  expect play.survey.scans_left() == 10 and play.bench.slots == [:named(2243), :empty]
}

// The survey of each stop that's been reached.
fn surveys(play: Play) -> List<Survey> {
  (play.tour?.stops_won else []).map(stop => stop.survey) + [play.survey]
}

test "joining another tab's tour undoes nothing that's saved, and moves nothing to another stop" (
  number: TourNumber,
  seeds: (u32, u32),
) {
  systems = tour_deals(number).map(dealt => dealt.system)
  (saved_moments, late_moments) = (random_tour(number, seeds.0), random_tour(number, seeds.1))
  for saved_at in 0..=80 by 16 {
    for late_at in 0..=80 by 16 {
      (saved, late) = (saved_moments[saved_at], late_moments[late_at])
      joined = Play.restore_game(saved.record().followed_by(late.record()), systems)
      expect surveys(joined).size >= surveys(saved).size
      for stop, survey in surveys(joined) {
        first = surveys(saved).get(stop)?.notes else Notebook {}
        second = surveys(late).get(stop)?.notes else Notebook {}
        notes = survey.notes
        expect notes.scans.starts_with(first.scans) and notes.misses.starts_with(first.misses)
        expect notes.scans.all(scan => first.scans.has(scan) or second.scans.has(scan))
        expect notes.misses.all(miss => first.misses.has(miss) or second.misses.has(miss))
      }

      // Once that's saved, neither tab has anything to add.
      for tab in [saved, late] {
        expect Play.restore_game(joined.record().followed_by(tab.record()), systems) == joined
      }
    }
  }
}
