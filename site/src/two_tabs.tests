// Tabs that take turns, though one may be slow to hear of the other's save.
import test_tabs { css, wait }
import ./helpers {
  fly_on, give_up, open_sky, press_ring, press_track, scan_a_smudge, scan_smudge, text_of,
  try_ratio, win_first_stop,
}
import ./rules/dealer { SkyId, saturn }
import ./rules/record { Record }
import ./storage_helpers {
  first_journal, pass_save, saved_journal, saved_steps, store_games, store_text, tour_record,
}

with test_tabs

test "two tabs on one sky share its scans, and a third keeps its own" {
  set_time_limit(120s)
  (first, second, third) = (open_sky(), open_sky(), open_sky("/?sky=duet-1"))
  press_ring(first, 11.3)
  press_ring(third, 7.47)
  press_ring(second, 7.5)
  for tab in [first, second] { expect text_of(tab, "#gaps button") == "7.54 | 11.31" }
  third.reload()
  expect text_of(third, "#gaps button") == "7.48"
}

test "a trial moon that another tab moves back in the same sky stays there" {
  (first, second) = (open_sky(), open_sky())
  scan_smudge(first, "11.30")
  for ratio in ["3:1", "2:1"] { try_ratio(first, ratio) }
  try_ratio(second, "3:1")
  second.visit("/?sky=duet-1")
  scan_a_smudge(second)
  expect text_of(first, ".moon > .ghost b") == "33.93 h"
  expect saved_journal(first).games.map(record => record.sky.code()) == ["solo-0", "duet-1"]
}

test "a tab that saves before it hears of another's save keeps that one's skies and stars" {
  tab = open_sky("/?sky=trio-7")
  store_text(tab, first_journal, is_heard: false)
  press_ring(tab, 9.05)
  tab.visit("/?sky=duet-1")
  expect text_of(tab, "#gaps button") == "7.48 | 9.82"
  tab.visit("/?sky=trio-7")
  expect text_of(tab, "#gaps button") == "9.07"
  tab.click("New sky")
  expect text_of(tab, ".best") == "☆☆☆ | ★★☆ | ☆☆☆ | ☆☆☆"
}

test "a win isn't undone by a trial moon in a tab that hadn't been heard from" {
  tab = open_sky()
  press_track(tab, 22.62)
  store_games(tab, [Record { sky: saturn, trials: [2000] }], is_heard: false)
  tab.click("Name this orbit")
  expect text_of(tab, "#outcome") == "Survey complete"
  tab.reload()
  expect text_of(tab, "#outcome") == "Survey complete"
}

test "giving up in one tab leaves no stars to win in another that hasn't heard" {
  tab = open_sky()
  press_track(tab, 22.62)
  store_text(tab, first_journal, is_heard: false)
  tab.click("Name this orbit")
  expect text_of(tab, "#outcome") == "Survey lost"
  tab.click("New sky")
  expect text_of(tab, ".best") == "☆☆☆ | ★★☆ | ☆☆☆ | ☆☆☆"
}

test "going Back to a sky finds what another tab did there, even if that went unheard" {
  tab = open_sky("/?sky=duet-1")
  tab.click("New sky")
  tab.click(css(".levels button", showing: "Trio"))
  store_text(tab, first_journal, is_heard: false)
  tab.back()
  expect text_of(tab, ".moon > .ghost") == "A 22.43 h 1 of 5 gaps seen | B Minuet 29.47 h"
}

test "a tab that catches up as a trial moon is placed keeps that moon" {
  tab = open_sky("/?sky=duet-1")
  store_text(tab, first_journal, is_heard: false)
  press_track(tab, 35.0)
  expect text_of(tab, ".moon > .ghost") == "A 35.00 h 0 of 2 gaps seen | B Minuet 29.47 h"
  expect text_of(tab, "#question") == "Which rhythm cleared 7.48 h? Try moon A at:"
}

test "a right trial keeps its letter when another tab names the moon after it, and gives up" {
  tab = open_sky("/?sky=quartet-42")
  press_track(tab, 22.81)
  tab.click("B Not placed yet")
  sky = SkyId { level: :quartet, number: 42 }
  store_games(tab, [Record { sky, steps: [:named(1, 3157), :gave_up] }], is_heard: false)
  press_track(tab, 31.57)
  expect text_of(tab, ".moon small") == "was at 22.81 h | 31.57 h | was at 19.53 h | was at 36.75 h"
}

test "two tabs follow each other along a tour, and a question from the last stop lapses" {
  set_time_limit(120s)
  (first, second) = (open_sky("/?tour=1"), open_sky("/?tour=1"))
  scan_smudge(second, "10.15")
  second.click("Give up")
  win_first_stop(first)
  fly_on(first, "Vega 1 with 7 scans")
  second.click("Show the moons")
  wait(1s)
  scan_smudge(second, "7.47")
  for tab in [first, second] {
    expect text_of(tab, "#stop, #scans-left, #gaps button") == "Stop 2 of 4 | 6 scans left | 7.48"
  }
}

test "a move in a tab that hasn't heard of flying on isn't played at either stop" {
  set_time_limit(4m)
  (ahead, behind) = (open_sky("/?tour=1"), open_sky("/?tour=1", browser: "other"))
  for tab in [ahead, behind] { scan_smudge(tab, "9.29") }
  try_ratio(ahead, "2:1")
  ahead.click("Name this orbit")
  fly_on(ahead, "Vega 1 with 9 scans")
  pass_save(ahead, behind, is_heard: false)
  match each(0..4) {
    0 => scan_smudge(behind, "10.15")
    1 => press_track(behind, 22.43)
    2 => give_up(behind)
    else => try_ratio(behind, "3:1")
  }

  pass_save(behind, ahead)
  for tab in [ahead, behind] {
    expect text_of(tab, "#stop, #scans-left, #gaps button, #misses")
      == "Stop 2 of 4 | 9 scans left | One miss is forgiven"
    expect text_of(tab, ".moon > .ghost") == "A Not placed yet | B Not placed yet"
  }
}

test "flying on keeps what another tab had saved, at this stop and the next" {
  set_time_limit(120s)
  tab = open_sky("/?tour=1")
  win_first_stop(tab)
  elsewhere = tour_record([saved_steps(tab), [:scanned(44_820), :named(0, 1869)]])
  store_games(tab, [elsewhere], is_heard: false)
  fly_on(tab, "Vega 1 with 8 scans")
  expect text_of(tab, "#scans-left, #gaps button, #misses")
    == "7 scans left | 7.48 | The next miss loses"
}
