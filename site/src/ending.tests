import test_tabs { BrowserTab, css, wait }
import ./helpers {
  fly_on, give_up, name_orbit, open_sky, press_ring, press_track, ring_light, scan_smudge,
  take_smudge, text_of, try_ratio, win_first_stop,
}

with test_tabs

fn challenge(tab: BrowserTab) -> Text {
  tab.click("Copy a challenge")
  tab.copied() else ""
}

test "naming the last moon wins, and shows every gap in the ring" {
  tab = open_sky()
  for hours in [11.3, 8.0, 10.0, 12.0] { press_ring(tab, hours) }
  try_ratio(tab, "2:1")
  tab.double_click("Name this orbit")
  wait(3s)
  expect text_of(tab, "#news") == "There it is: Mimas, with a lap of 22.62 h!"
  expect text_of(tab, "#outcome") == "Survey complete"
  expect text_of(tab, "#stars b") == "★ | ★ | ★"
  expect text_of(tab, ".moon > .ghost") == "A Mimas 22.62 h"
  for hours in [7.54, 9.048, 11.31, 13.572, 15.08] { expect ring_light(tab, hours) < 10 }
  for hours in [7.2, 9.5, 12.45, 15.5] { expect ring_light(tab, hours) > 190 }
}

test "a wrong orbit costs one star, and a fifth scan another" {
  tab = open_sky()
  for hours in [11.3, 8.0, 10.0, 12.0, 14.0] { press_ring(tab, hours) }
  try_ratio(tab, "3:1")
  tab.click("Name this orbit")
  expect text_of(tab, "#news") == "No moon orbits at 33.93 h."
  expect text_of(tab, "#misses") == "The next miss loses"
  try_ratio(tab, "3:1")
  expect tab.is_disabled("Name this orbit")
  try_ratio(tab, "2:1")
  tab.click("Name this orbit")
  expect text_of(tab, "#stars b") == "★ | ☆ | ☆"
}

test "two wrong orbits lose, and then the moon is shown and nothing can be moved" {
  tab = open_sky()
  for hours in [20.0, 30.0] {
    press_track(tab, hours)
    tab.click("Name this orbit")
  }

  press_track(tab, 25.0)
  press_ring(tab, 11.3)
  expect text_of(tab, "#outcome") == "Survey lost"
  expect text_of(tab, "#stars b") == "☆ | ☆ | ☆"
  expect text_of(tab, ".moon > .ghost") == "A Mimas was at 22.62 h"
  expect text_of(tab, "#scans-left") == "7 scans left"
}

test "giving up asks first" {
  tab = open_sky()
  tab.click("Give up")
  tab.click("Keep looking")
  expect not tab.is_visible("Survey lost")
  tab.click("Give up")
  tab.click("Show the moons")
  expect tab.is_visible("Survey lost")
}

// These also show that the browser deals the skies that dealer.tests pins.
test "giving up lists every moon, at each level" {
  (code, moons) = each(
    ("solo-42", "A Vesper was at 18.76 h"),
    ("duet-42", "A Cadence was at 21.95 h | B Tabla was at 24.90 h"),
    ("trio-42", "A Presto was at 22.21 h | B Viola was at 30.32 h | C Largo was at 32.66 h"),
    (
      "quartet-42",
      "A Lyra was at 19.53 h | B Calypso was at 22.81 h | C Rondo was at 31.57 h | D Minuet was at 36.75 h",
    ),
  )
  tab = open_sky("/?sky={code}")
  expect not tab.screen().contains("was at")
  give_up(tab)
  expect text_of(tab, ".moon > .ghost") == moons
}

test "after a loss, a named moon keeps its card, and the others replace the guesses" {
  tab = open_sky("/?sky=quartet-42")
  press_track(tab, 25.0)
  tab.click("C Not placed yet")
  for hours in [31.6, 28.0, 34.0] { name_orbit(tab, hours) }
  wait(3s)
  moons =
    "A Lyra was at 19.53 h | B Calypso was at 22.81 h | C Rondo 31.57 h | D Minuet was at 36.75 h"
  expect text_of(tab, "#outcome") == "Survey lost"
  expect text_of(tab, ".moon > .ghost") == moons

  // These are the four moons' 5:2 gaps, and then the three guesses'.
  for hours in [14.7, 7.812, 12.628, 9.124] { expect ring_light(tab, hours) < 10 }
  for hours in [10.0, 11.2, 13.6] { expect ring_light(tab, hours) > 190 }

  tab.reload()
  expect text_of(tab, ".moon > .ghost") == moons
  tab.click("Copy a challenge")
  expect (tab.copied() else "").starts_with("I found 1 of 4 moons at Spica 42 in 0 scans.")
}

test "a loss gives a right trial's letter to its moon, and so does a reload" {
  gives_up = each(true, false)
  tab = open_sky("/?sky=quartet-42")
  scan_smudge(tab, "11.33")
  try_ratio(tab, "2:1")
  if gives_up {
    give_up(tab)
  } else {
    tab.click("B Not placed yet")
    for hours in [25.0, 30.0] { name_orbit(tab, hours) }
  }

  moons = "A Lyra was at 22.81 h | B Calypso was at 19.53 h | C Rondo was at 31.57 h | D Minuet was at 36.75 h"
  expect text_of(tab, ".moon > .ghost") == moons
  tab.reload()
  expect text_of(tab, ".moon > .ghost") == moons
}

test "Saturn's ending tells of Mimas, as no other sky's does, and shares a link to the sky" {
  tab = open_sky()
  give_up(tab)
  expect text_of(tab, ".ending p")
    == "Mimas is real, and so is its 2:1 gap. That's the Cassini Division, which a small telescope can show you."
  expect text_of(tab, ".ending button") == "Next sky: 1 moon | Copy a challenge"
  copied = challenge(tab)
  expect copied.starts_with("I found 0 of 1 moon at Saturn in 0 scans. Your turn: http")
  expect copied.ends_with("/?sky=solo-0")
  expect tab.is_visible("Copied your score, and a link to this sky.")

  tab.visit("/?sky=solo-1")
  give_up(tab)
  expect text_of(tab, "#outcome") == "Survey lost" and not tab.screen().contains("Mimas")
}

test "a Quartet that's won with no scan has three stars, and offers another Quartet" {
  tab = open_sky("/?sky=quartet-42")
  for hours in [22.81, 31.57, 19.53, 36.75] { name_orbit(tab, hours) }
  expect text_of(tab, "#outcome") == "Survey complete"
  expect text_of(tab, "#stars li")
    == "★ Name every moon | ★ with no wrong orbit | ★ in 11 scans or fewer"
  expect text_of(tab, ".ending .primary") == "Next sky: 4 moons"
}

test "a whole tour is flown on a phone, and earns three stars" {
  set_time_limit(4m)
  tab = open_sky("/?tour=1&sky=trio-5")
  tab.resize(360, 740)
  win_first_stop(tab)
  fly_on(tab, "Vega 1 with 8 scans")
  for hours in ["7.47", "9.83"] { take_smudge(tab, hours, "3:1") }
  fly_on(tab, "Deneb 1 with 15 scans")
  expect text_of(tab, "#planet, #scans-left") == "Deneb 1 · 3 moons | 15 scans left"
  for hours in ["8.66", "9.14"] { take_smudge(tab, hours, "3:1") }
  take_smudge(tab, "14.43", "5:2")
  fly_on(tab, "Altair 1 with 23 scans")
  expect text_of(tab, "#planet, #scans-left") == "Altair 1 · 4 moons | 23 scans left"
  for part in ["html", "aside", ".pips"] { expect not tab.overflows_horizontally(css(part)) }
  for hours in ["7.46", "8.47", "10.81"] { take_smudge(tab, hours, "3:1") }
  take_smudge(tab, "11.64", "5:2")

  expect text_of(tab, "#outcome, #stars b") == "Tour complete | ★ | ★ | ★"
  expect text_of(tab, "#stars li").ends_with("in 28 scans or fewer")
  expect text_of(tab, "#log th") == "Stop | Moons | Scans | Misses"
  expect text_of(tab, "#log tbody tr")
    == "Mizar 1 1 2 0 | Vega 1 2 2 0 | Deneb 1 3 3 0 | Altair 1 4 4 0"
  for part in ["html", "aside", "#log"] { expect not tab.overflows_horizontally(css(part)) }
  wait(1s)
  copied = challenge(tab)
  expect copied.starts_with("I found 10 of 10 moons on Grand Tour 1 in 11 scans. Your turn: http")
  expect copied.ends_with("/?tour=1")

  tab.click("New sky")
  expect text_of(tab, "#best-tour") == "Best: 10 moons, 3 stars, 11 scans"
  expect text_of(tab, ".best, .tours .primary") == "☆☆☆ | ☆☆☆ | ☆☆☆ | ☆☆☆"
}

test "a lost tour has no stars, and its log stops where it was lost" {
  set_time_limit(120s)
  tab = open_sky("/?tour=1")
  take_smudge(tab, "9.29", "3:1")
  try_ratio(tab, "2:1")
  tab.click("Name this orbit")
  fly_on(tab, "Vega 1 with 9 scans")
  take_smudge(tab, "7.47", "5:2")
  for _ in 0..2 {
    expect text_of(tab, "#outcome, #stars") == "Tour lost"
    expect text_of(tab, ".moon > .ghost") == "A Rondo was at 22.43 h | B Minuet was at 29.47 h"
    expect text_of(tab, "#log tbody tr")
      == "Mizar 1 1 1 1 | Vega 1 0 1 1 | Deneb 1 Not reached | Altair 1 Not reached"
    tab.reload()
  }

  expect challenge(tab).starts_with("I found 1 of 10 moons on Grand Tour 1 in 2 scans. Your turn: ")
  tab.click("New tour")
  expect tab.address().starts_with("/?tour=") and tab.address() != "/?tour=1"
  expect text_of(tab, "#stop, #scans-left, #misses")
    == "Stop 1 of 4 | 4 scans left | One miss is forgiven"
  tab.click("New sky")
  expect text_of(tab, "#best-tour, .tours .primary") == "Best: 1 moon, 0 stars, 2 scans"
}

test "a tour that's given up at once has an empty log, and shares a link to just the tour" {
  tab = open_sky("/?tour=1&sky=trio-5")
  give_up(tab)
  expect text_of(tab, "#outcome, #stars") == "Tour lost"
  expect text_of(tab, "#log tbody tr")
    == "Mizar 1 0 0 0 | Vega 1 Not reached | Deneb 1 Not reached | Altair 1 Not reached"
  copied = challenge(tab)
  expect copied.starts_with("I found 0 of 10 moons on Grand Tour 1 in 0 scans. Your turn: http")
  expect copied.ends_with("/?tour=1")
  expect tab.is_visible("Copied your score, and a link to this tour.")
}
