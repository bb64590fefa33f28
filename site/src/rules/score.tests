import ./helpers { any_scan, tour_deals }
import ./record { Record }

// Plays tour 1 to the end, spending the scans as early as it can, and perhaps missing at one stop.
fn complete_tour(scans: Int, misses_at: Int?) -> Play {
  systems = tour_deals(1).map(dealt => dealt.system)
  var play = Play.restore_game(Record(:tour(1)), systems)
  for stop, system in systems {
    for aim in 42_000..96_000 by 3000 {
      if play.scans_used() < scans { _ = play.scan(aim) }
    }

    if misses_at == some(stop) { miss(edit play) }
    for moon in system.moons {
      expect tour_stars(play).is_empty() and tour_score(play) is none
      play.place_trial(moon)
      _ = play.name_orbit()
    }

    if stop < 3 {
      expect tour_stars(play).is_empty() and tour_score(play) is none
    }

    play.fly_on(systems)
  }

  play
}

// Names the first orbit that the notebook allows, which on tour 1 never has a moon.
fn miss(edit play: Play) {
  for orbit in 1700..=3800 {
    play.place_trial(orbit)
    if play.name_orbit() is some(verdict) {
      expect verdict == :missed
      return
    }
  }
}

test "a tour's stars are for finishing, for no miss at any stop, and for 28 scans or fewer" {
  (scans, misses_at) = (each(0, 28, 29, 30), each(none, some(0), some(2), some(3)))
  play = complete_tour(scans, misses_at)
  earned = tour_stars(play)
  expect earned.has(:all_named)
  expect earned.has(:no_misses) == (misses_at is none) and earned.has(:within_par) == (scans <= 28)
  expect tour_score(play) == some(TourScore { moons: 10, stars: earned.size, scans })
}

test "a lost tour counts the moons named at every stop, and has no stars" {
  systems = tour_deals(1).map(dealt => dealt.system)
  record = Record.of_tour(1, [[any_scan, :named(0, 1849)]], [any_scan, :named(0, 2243), :gave_up])
  expect tour_score(Play.restore_game(record, systems))
    == some(TourScore { moons: 2, stars: 0, scans: 2 })
}
