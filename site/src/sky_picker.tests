// What "New sky" offers, and which skies and tours are dealt as new.
import test_tabs { css }
import ./helpers { give_up, open_sky, press_ring, scan_a_smudge, scan_smudge, text_of, try_ratio }
import ./rules/dealer { deal }
import ./rules/game_id { GameId }
import ./rules/helpers as samples { begun, begun_skies }
import ./rules/record { Record, Step }
import ./storage_helpers { open_with_games, store_games }

with test_tabs

test "each level shows its best result" {
  tab = open_sky()
  press_ring(tab, 11.3)
  for ratio in ["3:1", "2:1"] {
    try_ratio(tab, ratio)
    tab.click("Name this orbit")
  }

  tab.click("New sky")
  expect text_of(tab, ".best") == "★★☆ | ☆☆☆ | ☆☆☆ | ☆☆☆"
}

test "the tour to continue is the unfinished one that was played last" {
  set_time_limit(120s)
  tab = open_sky()
  for number in [2, 3, 2, 4] {
    tab.visit("/?tour={number}")
    scan_a_smudge(tab)
  }

  give_up(tab)
  tab.visit("/?tour=5")
  tab.click("New sky")
  expect text_of(tab, ".tours .primary") == "Continue tour 2"
  expect text_of(tab, "#best-tour") == "Best: 0 moons, 0 stars, 1 scan"
}

fn flown_to_the_end(number: Int) -> Record {
  stops =
    GameId.tour(number).skies().map(sky => deal(sky).system.moons.map(moon => Step.named(0, moon)))
  Record.of_tour(number, stops[..3], stops[3])
}

test "the oldest of 30 kept tours can be continued, until another game is begun" {
  set_time_limit(120s)
  ended = List.filled_by(29, index => flown_to_the_end(index + 2))
  tab = open_with_games([begun(:tour(1))] + ended)
  expect tab.address() == "/?tour=30" and text_of(tab, "#outcome") == "Tour complete"
  tab.click("New sky")
  expect text_of(tab, ".tours .primary") == "Continue tour 1"
  tab.visit("/?sky=solo-0")
  scan_smudge(tab, "11.30")
  tab.click("New sky")
  expect text_of(tab, ".tours .primary") == ""
}

// A test's random numbers never change, and from this sky the first once led to solo-30.
test "a new sky isn't one that's been begun" {
  tab = open_sky("/?sky=solo-4024")
  store_games(tab, begun_skies(:solo, 1, 30))
  tab.click("New sky")
  tab.click(css(".levels button", showing: "Solo"))
  for number in 0..=30 { expect tab.address() != "/?sky=solo-{number}" }
  expect tab.address() != "/?sky=solo-4024" and text_of(tab, "#scans-left") == "7 scans left"
}

// No browser keeps this many games, but they leave just one right answer, whatever is drawn.
test "neither New sky nor Next sky deals a kept sky, even one whose save hasn't been heard of" {
  set_time_limit(120s)
  (is_next, is_heard) = (each(false, true), each(true, false))
  tab = open_sky("/?sky=duet-0")
  if is_next { give_up(tab) }
  store_games(tab, begun_skies(:duet, 1, 9998), is_heard: is_heard)
  if is_next {
    tab.click("Next sky: 2 moons")
  } else {
    tab.click("New sky")
    tab.click(css(".levels button", showing: "Duet"))
  }

  expect tab.address() == "/?sky=duet-9999" and text_of(tab, "#scans-left") == "9 scans left"
}

// Tour 1, and a Quartet of each other number that isn't free. These too leave one right answer.
fn leaving_free(numbers: [Int]) -> List<Record> {
  quartets = begun_skies(:quartet, 2, 9999).filter(kept => not numbers.has(kept.sky.number))
  [begun(:tour(1))] + quartets
}

test "a new tour isn't the open one, a kept one, or one whose stop has been played alone" {
  set_time_limit(120s)
  tab = open_sky("/?tour=7")
  store_games(tab, leaving_free([7, 4321]), is_heard: each(true, false))
  tab.click("New sky")
  tab.click(css("#grand-tour"))
  expect tab.address() == "/?tour=4321" and text_of(tab, "#scans-left") == "4 scans left"
}

test "a new single sky isn't a stop of a kept tour" {
  set_time_limit(120s)
  tab = open_sky()
  store_games(tab, leaving_free([4321]))
  tab.click("New sky")
  tab.click(css(".levels button", showing: "Quartet"))
  expect tab.address() == "/?sky=quartet-4321"
}
