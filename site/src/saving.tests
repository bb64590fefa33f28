// What's kept from one visit to the next.
import json
import test_tabs { open_blank_tab }
import ./helpers {
  fly_on, give_up, open_sky, press_ring, scan_smudge, take_smudge, text_of, try_ratio,
}
import ./rules/helpers as samples { begun_skies }
import ./rules/journal { Journal }
import ./storage_helpers { games_to_look_at, saved_journal, saved_text, store_text }

with test_tabs

test "a game is as it was left on the next visit" {
  tab = open_sky("/?sky=duet-1")
  press_ring(tab, 7.47)
  try_ratio(tab, "5:2")
  tab.click("Name this orbit")
  try_ratio(tab, "3:1")
  press_ring(tab, 9.82)
  try_ratio(tab, "3:1")
  tab.click("Name this orbit")
  before = text_of(tab, "aside")
  tab.visit("/")
  expect text_of(tab, "aside") == before
  expect text_of(tab, ".moon > .ghost") == "A 22.43 h 1 of 5 gaps seen | B Minuet 29.47 h"
}

test "giving up can't be undone by reloading" {
  tab = open_sky()
  tab.click("Give up")
  tab.click("Show the moons")
  tab.reload()
  expect text_of(tab, ".moon > .ghost") == "A Mimas was at 22.62 h"
}

test "looking at 30 other skies doesn't push a game out" {
  set_time_limit(120s)
  tab = open_sky()
  press_ring(tab, 11.3)
  for number in 1..=30 { tab.visit("/?sky=solo-{number}") }
  tab.visit("/?sky=solo-0")
  expect text_of(tab, "#gaps button") == "11.31"
}

test "looking at a game saves nothing, even when another tab saves meanwhile" {
  set_time_limit(120s)
  tab = open_blank_tab()
  store_text(tab, games_to_look_at())
  for query in ["sky=duet-1", "sky=trio-77", "sky=solo-1", "tour=2", "tour=1"] {
    tab.visit("/?{query}")
    expect saved_text(tab) == games_to_look_at()
  }

  elsewhere =
    json.encode(Journal { games: saved_journal(tab).games[1..] + begun_skies(:solo, 29, 29) })
  store_text(tab, elsewhere)
  expect saved_text(tab) == elsewhere
}

// Other tabs and earlier releases read this text. Only a tour has "earlier_stops".
test "a sky, a tour at its first stop and one further on are saved as just this text" {
  set_time_limit(120s)
  tab = open_sky()
  take_smudge(tab, "11.30", "2:1")
  tab.visit("/?tour=2")
  give_up(tab)
  tab.visit("/?tour=1")
  take_smudge(tab, "9.29", "2:1")
  fly_on(tab, "Vega 1 with 9 scans")
  scan_smudge(tab, "7.47")
  try_ratio(tab, "3:1")
  expect (saved_text(tab) else "")
    == `{"games":[{"sky":{"level":"solo","number":0},"steps":[{"scanned":67800},{"named":[0,2262]}],`
      + `"trials":[null],"held":0},{"sky":{"level":"solo","number":2},"steps":["gave_up"],`
      + `"trials":[null],"held":0,"earlier_stops":[]},{"sky":{"level":"duet","number":1},`
      + `"steps":[{"scanned":44847}],"trials":[2243,null],"held":0,"gap":44860,`
      + `"earlier_stops":[[{"scanned":55758},{"named":[0,1849]}]]}],"best_stars":[["solo",3]],`
      + `"best_tour":{"moons":0,"stars":0,"scans":0}}`
}
