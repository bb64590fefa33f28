// Saves that land on top of each other, and what a tab puts back afterward.
import test_tabs { BrowserTab, wait }
import ./helpers {
  fly_on, give_up, open_sky, press_track, scan_a_smudge, scan_smudge, take_smudge, text_of,
  try_ratio, win_first_stop,
}
import ./rules/dealer { saturn }
import ./rules/helpers as samples { any_scan, begun_skies, begun_sky }
import ./rules/journal { Journal }
import ./rules/record { Record, Step }
import ./rules/resonance { place_text }
import ./storage_helpers {
  clear_storage, pass_save, saved_journal, saved_steps, saved_text, store_games, store_journal,
  tour_record,
}

with test_tabs

// The tabs are in two browsers, so neither has heard of the other's save. That of `later` lands on
// top, and then each hears whatever the other saves in answer.
fn cross_saves(earlier: BrowserTab, later: BrowserTab) {
  pass_save(later, earlier)
  pass_save(earlier, later)
  expect saved_text(earlier) == saved_text(later)
}

fn take_step(tab: BrowserTab, step: Step) {
  match step {
    :scanned(aim) => scan_smudge(tab, place_text(aim))
    :named(_, _) => tab.click("Name this orbit")
    :gave_up => give_up(tab)
  }
}

// The other tab's save either goes unheard before this one's move, or lands on top of it.
test "when two tabs' moves cross in one sky, both are kept and shown" {
  set_time_limit(4m)
  (mine, lands_late) =
    (each(Step.scanned(67_800), Step.named(0, 2000), Step.named(0, 2262)), each(false, true))
  tab = open_sky()
  for theirs in [Step.scanned(54_000), Step.named(0, 3000), Step.gave_up] {
    elsewhere = Record { sky: saturn, steps: [theirs] }
    if mine is :named(_, guess) { press_track(tab, F64(guess) / 100.0) }
    if not lands_late { store_games(tab, [elsewhere], is_heard: false) }
    take_step(tab, mine)
    if lands_late { store_games(tab, [elsewhere]) }

    // A scan or a miss that was saved still counts when giving up lands on top of it.
    goes_first = lands_late and theirs == :gave_up and mine != :named(0, 2262)
    expect saved_steps(tab) == if goes_first { [mine, theirs] } else { [theirs, mine] }
    shown = text_of(tab, "aside")
    tab.reload()
    expect text_of(tab, "aside") == shown
    clear_storage(tab)
    tab.reload()
  }
}

test "a miss still counts when it crosses with another tab's win of the same sky" {
  set_time_limit(120s)
  (missing, winning) = (open_sky(), open_sky(browser: "other"))
  take_smudge(missing, "11.30", "3:1")
  take_smudge(winning, "11.30", "2:1")
  if each(true, false) { cross_saves(missing, winning) } else { cross_saves(winning, missing) }
  for tab in [missing, winning] {
    for _ in 0..2 {
      expect text_of(tab, "#outcome, #stars b") == "Survey complete | ★ | ☆ | ★"
      expect text_of(tab, "#lessons p")
        == "Missed at 33.93 h. It fits the gap at 11.31 h by 3:1, but that is Mimas's 2:1 gap."
      tab.reload()
    }
  }
}

test "a win that lands on a miss has two stars, but the three that it saved stay the best" {
  set_time_limit(120s)
  (missing, winning) = (open_sky(), open_sky(browser: "other"))
  take_smudge(missing, "11.30", "3:1")
  take_smudge(winning, "11.30", "2:1")
  cross_saves(missing, winning)
  expect text_of(missing, "#outcome, #stars b") == "Survey complete | ★ | ☆ | ★"
  missing.click("New sky")
  expect text_of(missing, ".best") == "★★★ | ☆☆☆ | ☆☆☆ | ☆☆☆"
}

// Two saves that are made at the same moment can't see each other, and the later one stands.
test "a save that lands on top of this tab's gives back no scan and no miss" {
  set_time_limit(4m)
  win = Step.named(0, 1849)
  (theirs, shown): (List<List<Step>>, Text) = each(
    ([[win]], "Stop 2 of 4 | 8 scans left | 2 used on this tour | The next miss loses"),
    (
      [[win], [:scanned(90_000)]],
      "Stop 2 of 4 | 7 scans left | 3 used on this tour | The next miss loses",
    ),
    ([[any_scan]], "Stop 2 of 4 | 7 scans left | 3 used on this tour | The next miss loses"),
    ([[:named(0, 3500)]], "Stop 1 of 4 | 3 scans left | 1 used on this tour | Tour lost"),
  )
  tab = open_sky("/?tour=1")
  take_smudge(tab, "9.29", "3:1")
  try_ratio(tab, "2:1")
  tab.click("Name this orbit")
  fly_on(tab, "Vega 1 with 9 scans")
  scan_smudge(tab, "7.47")
  store_games(tab, [tour_record(theirs)])
  for _ in 0..2 {
    expect text_of(tab, "#stop, #scans-left, #scans-used, #misses, #outcome") == shown
    tab.reload()
  }
}

test "first scans that are made at once in two skies are both kept" {
  set_time_limit(120s)
  (duet, trio) = (open_sky("/?sky=duet-1"), open_sky("/?sky=trio-3", browser: "other"))
  for tab in [duet, trio] { scan_a_smudge(tab) }
  if each(true, false) { cross_saves(duet, trio) } else { cross_saves(trio, duet) }
  for tab in [duet, trio] {
    tab.reload()
    expect text_of(tab, "#scans-used").starts_with("1 used")
  }
}

test "first scans that are made at once in two skies and a tour are all kept" {
  set_time_limit(120s)
  tabs = ["sky=duet-1", "sky=trio-3", "tour=1"].map(query => open_sky("/?{query}", browser: query))
  for tab in tabs { scan_a_smudge(tab) }

  // Any of the three saves may be the one that lands last. Then the tabs answer in turn.
  last = each(0..3)
  for turn in last..last + 3 {
    for listener in [turn + 1, turn + 2] { pass_save(tabs[turn % 3], tabs[listener % 3]) }
  }

  for tab in tabs {
    expect saved_text(tab) == saved_text(tabs[0])
    tab.reload()
    expect text_of(tab, "#scans-used").starts_with("1 used")
  }
}

type Deed =
  | first_trial
  | scan_in_oldest_game
  | trial_in_oldest_game
  | win
  | win_and_move_on
  | end_a_tour

fn carry_out(tab: BrowserTab, deed: Deed) {
  match deed {
    :first_trial => press_track(tab, 25.0)
    :scan_in_oldest_game => {
      tab.visit("/?sky=solo-1")
      scan_a_smudge(tab)
    }
    :trial_in_oldest_game => {
      tab.visit("/?sky=solo-1")
      press_track(tab, 25.0)
    }
    :win => take_smudge(tab, "11.30", "2:1")
    :win_and_move_on => {
      take_smudge(tab, "11.30", "2:1")
      wait(1s)
      tab.click("Next sky: 2 moons")
    }
    :end_a_tour => {
      tab.visit("/?tour=1")
      win_first_stop(tab)
      fly_on(tab, "Vega 1 with 8 scans")
      give_up(tab)
    }
  }
}

test "another sky's save that lands on top costs this tab no game, no star and no best tour" {
  set_time_limit(4m)
  (deed, older) = (each(Deed.all), begun_skies(:solo, 1, each(2, 30)))
  tab = open_sky()
  store_games(tab, older)
  carry_out(tab, deed)
  (mine, shown) = (saved_journal(tab), text_of(tab, "main"))
  var theirs = Journal { games: older }
  theirs.keep(begun_sky(:trio, 3), 2)
  store_journal(tab, theirs)

  // It's as if the two had taken turns, with this tab going second.
  played = mine.games.last() else panic("the deed was saved")
  games = theirs.games.filter(other => other.id() != played.id()) + [played]
  kept = saved_journal(tab)
  expect kept.games == games[max(games.size - 30, 0)..]
  expect kept.best(:solo) == mine.best(:solo) and kept.best(:trio) == 2
  expect kept.best_tour == mine.best_tour
  expect text_of(tab, "main") == shown
}

test "a tab that's left open brings back no game that 30 later ones have pushed out" {
  set_time_limit(4m)
  is_heard = each(true, false)
  tab = open_sky()
  store_games(tab, begun_skies(:solo, 1, 29))
  scan_smudge(tab, "11.30")

  // Some of the later games are old ones that are played again.
  var journal = saved_journal(tab)
  for record in begun_skies(:solo, 20, 49) {
    journal.keep(Record { ..record, steps: record.steps + [:gave_up] }, 0)
    store_journal(tab, journal, is_heard: is_heard or record.sky.number == 49)
  }

  expect saved_journal(tab) == journal

  // Nor does it when another tab begins that sky afresh.
  journal.keep(Record { sky: saturn, steps: [:scanned(54_000)], trials: [none], gap: 54_288 }, 0)
  store_journal(tab, journal)
  expect saved_journal(tab) == journal and text_of(tab, "#gaps button") == "9.05"
}

test "a tab puts back no game that it has only looked at, and none once the storage is cleared" {
  tab = open_sky("/?sky=solo-1")
  store_games(tab, begun_skies(:solo, 1, 2))
  tab.visit("/?sky=solo-1")
  store_games(tab, begun_skies(:solo, 2, 3))
  expect saved_journal(tab).games == begun_skies(:solo, 2, 3)
  scan_a_smudge(tab)
  clear_storage(tab)
  expect saved_text(tab) is none
}
