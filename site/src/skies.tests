import json
import random
import test_tabs { BrowserTab, css, open_blank_tab, wait }
import ./helpers {
  chart, check_prediction, fly_on, give_up, open_on_phone, open_sky, press_ring, press_track,
  scan_smudge, stroke, take_smudge, tap_chart, text_of, track_x, try_ratio, win_first_stop,
}
import ./rules/helpers as samples { any_scan, begun, begun_skies, begun_sky }
import ./rules/journal { Step }
import ./rules/resonance { place_text }
import ./storage_helpers {
  clear_storage, open_with_games, open_with_text, pass_save, saved_journal, saved_text, store_games,
  store_journal, store_text,
}

with test_tabs

// This sky's moons are at 22.43 and 29.47 hours. If they change, so have people's shared links.
test "a linked sky with two moons is played to the end" {
  tab = open_sky("/?sky=duet-1")
  expect text_of(tab, "#planet") == "Vega 1 · 2 moons"
  press_ring(tab, 7.47)
  try_ratio(tab, "3:1")
  check_prediction(tab, "11.22")
  press_ring(tab, 9.82)
  expect text_of(tab, "#question") == "Which rhythm cleared 9.82 h? Try moon B at:"
  try_ratio(tab, "3:1")
  expect text_of(tab, ".moon > .ghost") == "A 22.43 h 2 of 5 gaps seen | B 29.47 h 1 of 3 gaps seen"

  tab.double_click("Name this orbit")
  expect text_of(tab, ".moon > .ghost") == "A 22.43 h 2 of 5 gaps seen | B Minuet 29.47 h"
  expect text_of(tab, "#gaps button:enabled") == "7.48 | 11.22"
  tab.click("Name this orbit")
  tab.click("Copy a challenge")
  copied = tab.copied() else ""
  expect copied.starts_with("I found 2 of 2 moons at Vega 1 in 3 scans. Your turn: http")
  expect copied.ends_with("/?sky=duet-1")

  tab.click("Next sky: 3 moons")
  expect text_of(tab, "#scans-left") == "12 scans left"
  expect tab.count(css(".moon"), showing: "Not placed yet") == 3
}

test "a new sky starts afresh, and Back returns to the one before" {
  tab = open_sky()
  press_ring(tab, 11.3)
  tab.click("New sky")
  tab.click(css(".levels button", showing: "Quartet"))
  expect tab.address().starts_with("/?sky=quartet-")
  expect text_of(tab, "#scans-left") == "14 scans left"
  expect text_of(tab, "#gaps button") == ""
  tab.back()
  expect text_of(tab, "#gaps button") == "11.31"
  expect text_of(tab, "#planet") == "Saturn · 1 moon"
}

test "a broken link opens Saturn" {
  tab = open_sky("/?sky=octet-3")
  expect tab.address() == "/?sky=solo-0"
  expect text_of(tab, "#planet") == "Saturn · 1 moon"
}

test "a game is as it was left on the next visit" {
  tab = open_sky("/?sky=duet-1")
  press_ring(tab, 7.47)
  try_ratio(tab, "5:2")
  tab.click("Name this orbit")
  try_ratio(tab, "3:1")
  press_ring(tab, 9.82)
  try_ratio(tab, "3:1")
  tab.click("Name this orbit")
  before = text_of(tab, "aside")
  tab.visit("/")
  expect text_of(tab, "aside") == before
  expect text_of(tab, ".moon > .ghost") == "A 22.43 h 1 of 5 gaps seen | B Minuet 29.47 h"
}

test "giving up can't be undone by reloading" {
  tab = open_sky()
  tab.click("Give up")
  tab.click("Show the moons")
  tab.reload()
  expect text_of(tab, ".moon > .ghost") == "A Mimas was at 22.62 h"
}

test "two tabs on one sky share its scans, and a third keeps its own" {
  set_time_limit(120s)
  (first, second, third) = (open_sky(), open_sky(), open_sky("/?sky=duet-1"))
  press_ring(first, 11.3)
  press_ring(third, 7.47)
  press_ring(second, 7.5)
  for tab in [first, second] { expect text_of(tab, "#gaps button") == "7.54 | 11.31" }
  third.reload()
  expect text_of(third, "#gaps button") == "7.48"
}

test "looking at 30 other skies doesn't push a game out" {
  set_time_limit(120s)
  tab = open_sky()
  press_ring(tab, 11.3)
  for number in 1..=30 { tab.visit("/?sky=solo-{number}") }
  tab.visit("/?sky=solo-0")
  expect text_of(tab, "#gaps button") == "11.31"
}

test "each level shows its best result" {
  tab = open_sky()
  press_ring(tab, 11.3)
  for ratio in ["3:1", "2:1"] {
    try_ratio(tab, ratio)
    tab.click("Name this orbit")
  }

  tab.click("New sky")
  expect text_of(tab, ".best") == "★★☆ | ☆☆☆ | ☆☆☆ | ☆☆☆"
}

test "going Back while asked about giving up doesn't give up the other sky" {
  tab = open_sky()
  tab.click("New sky")
  tab.click(css(".levels button", showing: "Duet"))
  tab.click("Give up")
  expect tab.is_visible("Show the moons")
  tab.back()
  expect not tab.is_visible("Show the moons")
  expect text_of(tab, "#planet") == "Saturn · 1 moon"
  expect text_of(tab, ".moon > .ghost") == "A Not placed yet"
}

// The first release saved this, so people's browsers hold text like it.
const first_journal = `{"games":[{"sky":{"level":"solo","number":0},"steps":["gave_up"],`
  + `"trials":[null],"held":0},{"sky":{"level":"duet","number":1},"steps":[{"scanned":44820},`
  + `{"named":[0,1869]},{"scanned":58920},{"named":[1,2947]}],"trials":[2243,null],"held":0,`
  + `"gap":44860}],"best_stars":[["solo",0],["duet",2]]}`

test "games that the first release saved still open" {
  tab = open_with_text(first_journal)
  expect text_of(tab, ".moon > .ghost") == "A 22.43 h 1 of 5 gaps seen | B Minuet 29.47 h"
  expect text_of(tab, "#question") == "Which rhythm cleared 7.48 h? Try moon A at:"
  expect text_of(tab, "#scans-left, #misses") == "7 scans left | The next miss loses"
  tab.visit("/?sky=solo-0")
  expect text_of(tab, "#outcome") == "Survey lost"
  tab.click("New sky")
  expect text_of(tab, ".best") == "☆☆☆ | ★★☆ | ☆☆☆ | ☆☆☆"
}

test "a miss that the first release saved has its line" {
  tab = open_with_text(first_journal)
  tab.click("Name this orbit")
  expect text_of(tab, "#lessons p")
    == "Missed at 18.69 h. It fits the gap at 7.48 h by 5:2, but that is Rondo's 3:1 gap."
}

test "a loss that was saved without its trials lists the unnamed moons by their laps" {
  loss = `{"games":[{"sky":{"level":"quartet","number":42},"steps":[{"named":[1,3157]},"gave_up"],`
    + `"trials":[null,null,null,null],"held":0}],"best_stars":[["quartet",0]]}`
  tab = open_with_text(loss)
  expect text_of(tab, ".moon small") == "was at 19.53 h | 31.57 h | was at 22.81 h | was at 36.75 h"
}

test "saved text that can't be read doesn't stop a new game from being kept" {
  tab = open_with_text(first_journal.replace("44820", "7"))
  press_ring(tab, 11.3)
  tab.reload()
  expect text_of(tab, "#planet, #gaps button") == "Saturn · 1 moon | 11.31"
}

test "a tab that saves before it hears of another's save keeps that one's skies and stars" {
  tab = open_sky("/?sky=trio-7")
  store_text(tab, first_journal, is_heard: false)
  press_ring(tab, 9.05)
  tab.visit("/?sky=duet-1")
  expect text_of(tab, "#gaps button") == "7.48 | 9.82"
  tab.visit("/?sky=trio-7")
  expect text_of(tab, "#gaps button") == "9.07"
  tab.click("New sky")
  expect text_of(tab, ".best") == "☆☆☆ | ★★☆ | ☆☆☆ | ☆☆☆"
}

test "a win isn't undone by a trial moon in a tab that hadn't been heard from" {
  tab = open_sky()
  press_track(tab, 22.62)
  store_games(tab, [Record { sky: dealer.saturn, trials: [2000] }], is_heard: false)
  tab.click("Name this orbit")
  expect text_of(tab, "#outcome") == "Survey complete"
  tab.reload()
  expect text_of(tab, "#outcome") == "Survey complete"
}

fn saved_steps(tab: BrowserTab) -> List<Step> {
  saved_journal(tab).games.flat_map(game => game.steps)
}

fn take_step(tab: BrowserTab, step: Step) {
  match step {
    :scanned(aim) => scan_smudge(tab, place_text(aim))
    :named(_, _) => tab.click("Name this orbit")
    :gave_up => give_up(tab)
  }
}

// The other tab's save either goes unheard before this one's move, or lands on top of it.
test "when two tabs' moves cross in one sky, both are kept and shown" {
  set_time_limit(4m)
  (mine, lands_late) =
    (each(Step.scanned(67_800), Step.named(0, 2000), Step.named(0, 2262)), each(false, true))
  tab = open_sky()
  for theirs in [Step.scanned(54_000), Step.named(0, 3000), Step.gave_up] {
    elsewhere = Record { sky: dealer.saturn, steps: [theirs] }
    if mine is :named(_, guess) { press_track(tab, F64(guess) / 100.0) }
    if not lands_late { store_games(tab, [elsewhere], is_heard: false) }
    take_step(tab, mine)
    if lands_late { store_games(tab, [elsewhere]) }

    // A scan or a miss that was saved still counts when giving up lands on top of it.
    goes_first = lands_late and theirs == :gave_up and mine != :named(0, 2262)
    expect saved_steps(tab) == if goes_first { [mine, theirs] } else { [theirs, mine] }
    shown = text_of(tab, "aside")
    tab.reload()
    expect text_of(tab, "aside") == shown
    clear_storage(tab)
    tab.reload()
  }
}

test "giving up in one tab leaves no stars to win in another that hasn't heard" {
  tab = open_sky()
  press_track(tab, 22.62)
  store_text(tab, first_journal, is_heard: false)
  tab.click("Name this orbit")
  expect text_of(tab, "#outcome") == "Survey lost"
  tab.click("New sky")
  expect text_of(tab, ".best") == "☆☆☆ | ★★☆ | ☆☆☆ | ☆☆☆"
}

test "going Back to a sky finds what another tab did there, even if that went unheard" {
  tab = open_sky("/?sky=duet-1")
  tab.click("New sky")
  tab.click(css(".levels button", showing: "Trio"))
  store_text(tab, first_journal, is_heard: false)
  tab.back()
  expect text_of(tab, ".moon > .ghost") == "A 22.43 h 1 of 5 gaps seen | B Minuet 29.47 h"
}

test "a tab that catches up as a trial moon is placed keeps that moon" {
  tab = open_sky("/?sky=duet-1")
  store_text(tab, first_journal, is_heard: false)
  press_track(tab, 35.0)
  expect text_of(tab, ".moon > .ghost") == "A 35.00 h 0 of 2 gaps seen | B Minuet 29.47 h"
  expect text_of(tab, "#question") == "Which rhythm cleared 7.48 h? Try moon A at:"
}

test "a right trial keeps its letter when another tab names the moon after it, and gives up" {
  tab = open_sky("/?sky=quartet-42")
  press_track(tab, 22.81)
  tab.click("B Not placed yet")
  sky = SkyId { level: :quartet, number: 42 }
  store_games(tab, [Record { sky, steps: [:named(1, 3157), :gave_up] }], is_heard: false)
  press_track(tab, 31.57)
  expect text_of(tab, ".moon small") == "was at 22.81 h | 31.57 h | was at 19.53 h | was at 36.75 h"
}

// A test's random numbers never change, and from this sky the first once led to solo-30.
test "a new sky isn't one that's been begun" {
  tab = open_sky("/?sky=solo-4024")
  store_games(tab, begun_skies(:solo, 1, 30))
  tab.click("New sky")
  tab.click(css(".levels button", showing: "Solo"))
  for number in 0..=30 { expect tab.address() != "/?sky=solo-{number}" }
  expect tab.address() != "/?sky=solo-4024" and text_of(tab, "#scans-left") == "7 scans left"
}

// No browser keeps this many games, but they leave just one right answer, whatever is drawn.
test "neither button deals a kept sky, even one whose save hasn't been heard of" {
  set_time_limit(120s)
  (is_next, is_heard) = (each(false, true), each(true, false))
  tab = open_sky("/?sky=duet-0")
  if is_next { give_up(tab) }
  store_games(tab, begun_skies(:duet, 1, 9998), is_heard: is_heard)
  if is_next {
    tab.click("Next sky: 2 moons")
  } else {
    tab.click("New sky")
    tab.click(css(".levels button", showing: "Duet"))
  }

  expect tab.address() == "/?sky=duet-9999" and text_of(tab, "#scans-left") == "9 scans left"
}

test "a valid tour number outranks a sky, and any other is ignored" {
  set_time_limit(120s)
  tab = open_sky()
  for (query, shown) in [
    ("tour=0", "Saturn · 1 moon | 7 scans left"),
    ("tour=10000", "Saturn · 1 moon | 7 scans left"),
    ("tour=x", "Saturn · 1 moon | 7 scans left"),
    ("tour=0&sky=trio-5", "Rigel 5 · 3 moons | 12 scans left"),
    ("tour=1&sky=trio-5", "Mizar 1 · 1 moon | 4 scans left"),
    ("tour=9999", "Vega 9999 · 1 moon | 4 scans left"),
  ] {
    tab.visit("/?{query}")
    expect text_of(tab, "#planet, #scans-left") == shown
  }
}

test "a stop and its single sky are separate games, and the tour can be continued" {
  set_time_limit(120s)
  tab = open_sky("/?tour=1")
  win_first_stop(tab)
  fly_on(tab, "Vega 1 with 8 scans")
  scan_smudge(tab, "7.47")
  tab.visit("/?sky=duet-1")
  expect text_of(tab, "#scans-left, #gaps button") == "9 scans left"
  give_up(tab)
  tab.click("New sky")
  expect text_of(tab, ".best, #best-tour") == "☆☆☆ | ☆☆☆ | ☆☆☆ | ☆☆☆"
  tab.click("Continue tour 1")
  expect text_of(tab, "#stop, #scans-left, #gaps button") == "Stop 2 of 4 | 7 scans left | 7.48"
  expect tab.address() == "/?tour=1" and tab.is_visible("Give up")
  tab.back()
  expect text_of(tab, "#outcome") == "Survey lost"
}

test "the tour to continue is the unfinished one that was played last" {
  set_time_limit(120s)
  tab = open_sky()
  for number in [2, 3, 2, 4] {
    tab.visit("/?tour={number}")
    scan_a_smudge(tab)
  }

  give_up(tab)
  tab.visit("/?tour=5")
  tab.click("New sky")
  expect text_of(tab, ".tours .primary") == "Continue tour 2"
  expect text_of(tab, "#best-tour") == "Best: 0 moons, 0 stars, 1 scan"
}

// Tour 1, and a Quartet of each other number that isn't free. These too leave one right answer.
fn leaving_free(numbers: [Int]) -> List<Record> {
  quartets = begun_skies(:quartet, 2, 9999).filter(kept => not numbers.has(kept.sky.number))
  [begun(:tour(1))] + quartets
}

test "a new tour isn't the open one, a kept one, or one whose stop has been played alone" {
  set_time_limit(120s)
  tab = open_sky("/?tour=7")
  store_games(tab, leaving_free([7, 4321]), is_heard: each(true, false))
  tab.click("New sky")
  tab.click(css("#grand-tour"))
  expect tab.address() == "/?tour=4321" and text_of(tab, "#scans-left") == "4 scans left"
}

test "a new single sky isn't a stop of a kept tour" {
  set_time_limit(120s)
  tab = open_sky()
  store_games(tab, leaving_free([4321]))
  tab.click("New sky")
  tab.click(css(".levels button", showing: "Quartet"))
  expect tab.address() == "/?sky=quartet-4321"
}

// Tour 1 as another tab might have saved it, with the steps taken at each stop.
fn tour_record(stops: [List<Step>]) -> Record {
  Record {
    sky: SkyId { level: Level.all[stops.size - 1], number: 1 },
    steps: stops[stops.size - 1],
    earlier_stops: some(stops[..stops.size - 1]),
  }
}

test "a move in a tab that hasn't heard of flying on isn't played at either stop" {
  set_time_limit(4m)
  (ahead, behind) = (open_sky("/?tour=1"), open_sky("/?tour=1", browser: "other"))
  for tab in [ahead, behind] { scan_smudge(tab, "9.29") }
  try_ratio(ahead, "2:1")
  ahead.click("Name this orbit")
  fly_on(ahead, "Vega 1 with 9 scans")
  pass_save(ahead, behind, is_heard: false)
  match each(0..4) {
    0 => scan_smudge(behind, "10.15")
    1 => press_track(behind, 22.43)
    2 => give_up(behind)
    else => try_ratio(behind, "3:1")
  }

  pass_save(behind, ahead)
  for tab in [ahead, behind] {
    expect text_of(tab, "#stop, #scans-left, #gaps button, #misses")
      == "Stop 2 of 4 | 9 scans left | One miss is forgiven"
    expect text_of(tab, ".moon > .ghost") == "A Not placed yet | B Not placed yet"
  }
}

test "flying on keeps what another tab had saved, at this stop and the next" {
  set_time_limit(120s)
  tab = open_sky("/?tour=1")
  win_first_stop(tab)
  elsewhere = tour_record([saved_steps(tab), [:scanned(44_820), :named(0, 1869)]])
  store_games(tab, [elsewhere], is_heard: false)
  fly_on(tab, "Vega 1 with 8 scans")
  expect text_of(tab, "#scans-left, #gaps button, #misses")
    == "7 scans left | 7.48 | The next miss loses"
}

test "two tabs follow each other along a tour, and a question from the last stop lapses" {
  set_time_limit(120s)
  (first, second) = (open_sky("/?tour=1"), open_sky("/?tour=1"))
  scan_smudge(second, "10.15")
  second.click("Give up")
  win_first_stop(first)
  fly_on(first, "Vega 1 with 7 scans")
  second.click("Show the moons")
  wait(1s)
  scan_smudge(second, "7.47")
  for tab in [first, second] {
    expect text_of(tab, "#stop, #scans-left, #gaps button") == "Stop 2 of 4 | 6 scans left | 7.48"
  }
}

// Two saves that are made at the same moment can't see each other, and the later one stands.
test "a save that lands on top of this tab's gives back no scan and no miss" {
  set_time_limit(4m)
  win = Step.named(0, 1849)
  (theirs, shown): (List<List<Step>>, Text) = each(
    ([[win]], "Stop 2 of 4 | 8 scans left | 2 used on this tour | The next miss loses"),
    (
      [[win], [:scanned(90_000)]],
      "Stop 2 of 4 | 7 scans left | 3 used on this tour | The next miss loses",
    ),
    ([[any_scan]], "Stop 2 of 4 | 7 scans left | 3 used on this tour | The next miss loses"),
    ([[:named(0, 3500)]], "Stop 1 of 4 | 3 scans left | 1 used on this tour | Tour lost"),
  )
  tab = open_sky("/?tour=1")
  take_smudge(tab, "9.29", "3:1")
  try_ratio(tab, "2:1")
  tab.click("Name this orbit")
  fly_on(tab, "Vega 1 with 9 scans")
  scan_smudge(tab, "7.47")
  store_games(tab, [tour_record(theirs)])
  for _ in 0..2 {
    expect text_of(tab, "#stop, #scans-left, #scans-used, #misses, #outcome") == shown
    tab.reload()
  }
}

fn flown_to_the_end(number: Int) -> Record {
  stops = GameId.tour(number)
    .skies()
    .map(sky => dealer.deal(sky).system.moons.map(moon => Step.named(0, moon)))
  Record {
    sky: SkyId { level: :quartet, number },
    steps: stops[3],
    earlier_stops: some(stops[..3]),
  }
}

test "the oldest of 30 kept tours can be continued, until another game is begun" {
  set_time_limit(120s)
  ended = List.filled_by(29, index => flown_to_the_end(index + 2))
  tab = open_with_games([begun(:tour(1))] + ended)
  expect tab.address() == "/?tour=30" and text_of(tab, "#outcome") == "Tour complete"
  tab.click("New sky")
  expect text_of(tab, ".tours .primary") == "Continue tour 1"
  tab.visit("/?sky=solo-0")
  scan_smudge(tab, "11.30")
  tab.click("New sky")
  expect text_of(tab, ".tours .primary") == ""
}

fn scan_a_smudge(tab: BrowserTab) { tab.click(css("#smudges button:nth-child(1 of :enabled)")) }

fn scroll_from_track(tab: BrowserTab) {
  (x, top) = (track_x(tab, 25.0), tab.bounding_box(css(".stage")).y)
  stroke(tab, :finger, chart(), [(x, 218.0), (x, 18.0)])
  expect tab.bounding_box(css(".stage")).y < top
}

test "scrolling from the moons' track of a new sky pushes out none of 30 kept games" {
  set_time_limit(120s)
  tab = open_on_phone("/?tour=1")
  take_smudge(tab, "9.29", "2:1")
  fly_on(tab, "Vega 1 with 9 scans")
  scan_smudge(tab, "7.47")
  store_games(tab, saved_journal(tab).games + begun_skies(:solo, 2, 30))
  tab.visit("/?sky=trio-77")
  scroll_from_track(tab)
  expect tab.count(css(".moon"), showing: "Not placed yet") == 3
  expect saved_journal(tab).games.size == 30
  tab.visit("/?tour=1")
  expect text_of(tab, "#stop, #scans-left, #gaps button") == "Stop 2 of 4 | 8 scans left | 7.48"
}

fn tour_on_offer(tab: BrowserTab) -> Text {
  tab.click("New sky")
  offer = text_of(tab, ".tours .primary")
  tab.press("escape")
  wait(1s)
  offer
}

test "scrolling from the moons' track doesn't count as playing a tour, but a tap there does" {
  set_time_limit(120s)
  tab = open_on_phone("/?tour=1")
  scan_a_smudge(tab)
  tab.visit("/?tour=2")
  scan_a_smudge(tab)
  tab.visit("/?tour=1")
  scroll_from_track(tab)
  expect tour_on_offer(tab) == "Continue tour 2"
  tap_chart(tab, track_x(tab, 25.0), 218.0)
  expect text_of(tab, ".moon > .ghost b") == "25.00 h"
  expect tour_on_offer(tab) == "Continue tour 1"
}

// Duet 1 has two trial moons, with B in hand. The tour's record has no list of trials, so playing
// it again doesn't give quite the record that was saved.
fn games_to_look_at() -> Text {
  duet = Record {
    sky: SkyId { level: :duet, number: 1 },
    steps: [:scanned(44_820)],
    trials: [2000, 3000],
    held: 1,
    gap: 44_860,
  }

  json.encode(Journal { games: [duet, begun(:tour(1))] + begun_skies(:solo, 1, 28) })
}

test "no touch that the browser takes over changes the notebook, or anything that's saved" {
  set_time_limit(4m)
  tab = open_on_phone("/?sky=solo-28")
  store_text(tab, games_to_look_at())
  tab.visit(each("/?sky=duet-1", "/?sky=trio-77"))
  (shown, kept) = (text_of(tab, "aside"), saved_text(tab))
  var rng = random.new(1)

  // These are two trial moons, a dot and bare track, and each is tried at a random height too.
  for hours in [20.0, 30.0, 22.43, 35.0] {
    for y in [218.0, F64(rng.below(250))] {
      x = track_x(tab, hours)
      tab.scroll_by(css(".coach"), 0.0, -1000.0)
      (shake, drift) = (F64(rng.below(13) - 6), F64(rng.below(81) - 40))
      stroke(tab, :finger, chart(), [(x, y), (x + shake, y), (x + drift, y - 150.0)])
      expect text_of(tab, "aside") == shown and saved_text(tab) == kept

      // A browser may also take over late, once a drag is under way.
      tab.finger_down(chart(), x, y)
      tab.finger_move(chart(), x - 40.0, y)
      tab.cancel_touch()
      expect text_of(tab, "aside") == shown and saved_text(tab) == kept
    }
  }
}

test "looking at a game saves nothing, even when another tab saves meanwhile" {
  set_time_limit(120s)
  tab = open_blank_tab()
  store_text(tab, games_to_look_at())
  for query in ["sky=duet-1", "sky=trio-77", "sky=solo-1", "tour=2", "tour=1"] {
    tab.visit("/?{query}")
    expect saved_text(tab) == games_to_look_at()
  }

  elsewhere =
    json.encode(Journal { games: saved_journal(tab).games[1..] + begun_skies(:solo, 29, 29) })
  store_text(tab, elsewhere)
  expect saved_text(tab) == elsewhere
}

// The tabs are in two browsers, so neither has heard of the other's save. That of `later` lands on
// top, and then each hears whatever the other saves in answer.
fn cross_saves(earlier: BrowserTab, later: BrowserTab) {
  pass_save(later, earlier)
  pass_save(earlier, later)
  expect saved_text(earlier) == saved_text(later)
}

test "first scans that are made at once in two skies are both kept" {
  set_time_limit(120s)
  (duet, trio) = (open_sky("/?sky=duet-1"), open_sky("/?sky=trio-3", browser: "other"))
  for tab in [duet, trio] { scan_a_smudge(tab) }
  if each(true, false) { cross_saves(duet, trio) } else { cross_saves(trio, duet) }
  for tab in [duet, trio] {
    tab.reload()
    expect text_of(tab, "#scans-used").starts_with("1 used")
  }
}

type Deed =
  | first_trial
  | scan_in_oldest_game
  | trial_in_oldest_game
  | win
  | win_and_move_on
  | end_a_tour

fn carry_out(tab: BrowserTab, deed: Deed) {
  match deed {
    :first_trial => press_track(tab, 25.0)
    :scan_in_oldest_game => {
      tab.visit("/?sky=solo-1")
      scan_a_smudge(tab)
    }
    :trial_in_oldest_game => {
      tab.visit("/?sky=solo-1")
      press_track(tab, 25.0)
    }
    :win => take_smudge(tab, "11.30", "2:1")
    :win_and_move_on => {
      take_smudge(tab, "11.30", "2:1")
      wait(1s)
      tab.click("Next sky: 2 moons")
    }
    :end_a_tour => {
      tab.visit("/?tour=1")
      win_first_stop(tab)
      fly_on(tab, "Vega 1 with 8 scans")
      give_up(tab)
    }
  }
}

test "another sky's save that lands on top costs this tab no game, no star and no best tour" {
  set_time_limit(4m)
  (deed, older) = (each(Deed.all), begun_skies(:solo, 1, each(2, 30)))
  tab = open_sky()
  store_games(tab, older)
  carry_out(tab, deed)
  (mine, shown) = (saved_journal(tab), text_of(tab, "main"))
  var theirs = Journal { games: older }
  theirs.keep(begun_sky(:trio, 3), 2)
  store_journal(tab, theirs)

  // It's as if the two had taken turns, with this tab going second.
  played = mine.games.last() else panic("the deed was saved")
  games = theirs.games.filter(other => other.id() != played.id()) + [played]
  kept = saved_journal(tab)
  expect kept.games == games[max(games.size - 30, 0)..]
  expect kept.best(:solo) == mine.best(:solo) and kept.best(:trio) == 2
  expect kept.best_tour == mine.best_tour
  expect text_of(tab, "main") == shown
}

test "a tab that's left open brings back no game that 30 later ones have pushed out" {
  set_time_limit(4m)
  is_heard = each(true, false)
  tab = open_sky()
  store_games(tab, begun_skies(:solo, 1, 29))
  scan_smudge(tab, "11.30")

  // Some of the later games are old ones that are played again.
  var journal = saved_journal(tab)
  for record in begun_skies(:solo, 20, 49) {
    journal.keep(Record { ..record, steps: record.steps + [:gave_up] }, 0)
    store_journal(tab, journal, is_heard: is_heard or record.sky.number == 49)
  }

  expect saved_journal(tab) == journal

  // Nor does it when another tab begins that sky afresh.
  journal.keep(
    Record { sky: dealer.saturn, steps: [:scanned(54_000)], trials: [none], gap: 54_288 },
    0,
  )
  store_journal(tab, journal)
  expect saved_journal(tab) == journal and text_of(tab, "#gaps button") == "9.05"
}

test "a tab puts back no game that it has only looked at, and none once the storage is cleared" {
  tab = open_sky("/?sky=solo-1")
  store_games(tab, begun_skies(:solo, 1, 2))
  tab.visit("/?sky=solo-1")
  store_games(tab, begun_skies(:solo, 2, 3))
  expect saved_journal(tab).games == begun_skies(:solo, 2, 3)
  scan_a_smudge(tab)
  clear_storage(tab)
  expect saved_text(tab) is none
}

test "a trial moon that another tab moves back in the same sky stays there" {
  (first, second) = (open_sky(), open_sky())
  scan_smudge(first, "11.30")
  for ratio in ["3:1", "2:1"] { try_ratio(first, ratio) }
  try_ratio(second, "3:1")
  second.visit("/?sky=duet-1")
  scan_a_smudge(second)
  expect text_of(first, ".moon > .ghost b") == "33.93 h"
  expect saved_journal(first).games.map(record => record.sky.code()) == ["solo-0", "duet-1"]
}

test "a miss still counts when it crosses with another tab's win of the same sky" {
  set_time_limit(120s)
  (missing, winning) = (open_sky(), open_sky(browser: "other"))
  take_smudge(missing, "11.30", "3:1")
  take_smudge(winning, "11.30", "2:1")
  if each(true, false) { cross_saves(missing, winning) } else { cross_saves(winning, missing) }
  for tab in [missing, winning] {
    for _ in 0..2 {
      expect text_of(tab, "#outcome, #stars b") == "Survey complete | ★ | ☆ | ★"
      expect text_of(tab, "#lessons p")
        == "Missed at 33.93 h. It fits the gap at 11.31 h by 3:1, but that is Mimas's 2:1 gap."
      tab.reload()
    }
  }
}
