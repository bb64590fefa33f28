// Links, and going Back and forth between games.
import test_tabs { css }
import ./helpers {
  check_prediction, fly_on, give_up, open_sky, press_ring, scan_smudge, text_of, try_ratio,
  win_first_stop,
}

with test_tabs

// This sky's moons are at 22.43 and 29.47 hours. If they change, so have people's shared links.
test "a linked sky with two moons is played to the end" {
  tab = open_sky("/?sky=duet-1")
  expect text_of(tab, "#planet") == "Vega 1 · 2 moons"
  press_ring(tab, 7.47)
  try_ratio(tab, "3:1")
  check_prediction(tab, "11.22")
  press_ring(tab, 9.82)
  expect text_of(tab, "#question") == "Which rhythm cleared 9.82 h? Try moon B at:"
  try_ratio(tab, "3:1")
  expect text_of(tab, ".moon > .ghost") == "A 22.43 h 2 of 5 gaps seen | B 29.47 h 1 of 3 gaps seen"

  tab.double_click("Name this orbit")
  expect text_of(tab, ".moon > .ghost") == "A 22.43 h 2 of 5 gaps seen | B Minuet 29.47 h"
  expect text_of(tab, "#gaps button:enabled") == "7.48 | 11.22"
  tab.click("Name this orbit")
  tab.click("Copy a challenge")
  copied = tab.copied() else ""
  expect copied.starts_with("I found 2 of 2 moons at Vega 1 in 3 scans. Your turn: http")
  expect copied.ends_with("/?sky=duet-1")

  tab.click("Next sky: 3 moons")
  expect text_of(tab, "#scans-left") == "12 scans left"
  expect tab.count(css(".moon"), showing: "Not placed yet") == 3
}

test "a broken link opens Saturn" {
  tab = open_sky("/?sky=octet-3")
  expect tab.address() == "/?sky=solo-0"
  expect text_of(tab, "#planet") == "Saturn · 1 moon"
}

test "a valid tour number outranks a sky, and any other is ignored" {
  set_time_limit(120s)
  tab = open_sky()
  for (query, shown) in [
    ("tour=0", "Saturn · 1 moon | 7 scans left"),
    ("tour=10000", "Saturn · 1 moon | 7 scans left"),
    ("tour=x", "Saturn · 1 moon | 7 scans left"),
    ("tour=0&sky=trio-5", "Rigel 5 · 3 moons | 12 scans left"),
    ("tour=1&sky=trio-5", "Mizar 1 · 1 moon | 4 scans left"),
    ("tour=9999", "Vega 9999 · 1 moon | 4 scans left"),
  ] {
    tab.visit("/?{query}")
    expect text_of(tab, "#planet, #scans-left") == shown
  }
}

test "a new sky starts afresh, and Back returns to the one before" {
  tab = open_sky()
  press_ring(tab, 11.3)
  tab.click("New sky")
  tab.click(css(".levels button", showing: "Quartet"))
  expect tab.address().starts_with("/?sky=quartet-")
  expect text_of(tab, "#scans-left") == "14 scans left"
  expect text_of(tab, "#gaps button") == ""
  tab.back()
  expect text_of(tab, "#gaps button") == "11.31"
  expect text_of(tab, "#planet") == "Saturn · 1 moon"
}

test "going Back while asked about giving up doesn't give up the other sky" {
  tab = open_sky()
  tab.click("New sky")
  tab.click(css(".levels button", showing: "Duet"))
  tab.click("Give up")
  expect tab.is_visible("Show the moons")
  tab.back()
  expect not tab.is_visible("Show the moons")
  expect text_of(tab, "#planet") == "Saturn · 1 moon"
  expect text_of(tab, ".moon > .ghost") == "A Not placed yet"
}

test "a stop and its single sky are separate games, and the tour can be continued" {
  set_time_limit(120s)
  tab = open_sky("/?tour=1")
  win_first_stop(tab)
  fly_on(tab, "Vega 1 with 8 scans")
  scan_smudge(tab, "7.47")
  tab.visit("/?sky=duet-1")
  expect text_of(tab, "#scans-left, #gaps button") == "9 scans left"
  give_up(tab)
  tab.click("New sky")
  expect text_of(tab, ".best, #best-tour") == "☆☆☆ | ☆☆☆ | ☆☆☆ | ☆☆☆"
  tab.click("Continue tour 1")
  expect text_of(tab, "#stop, #scans-left, #gaps button") == "Stop 2 of 4 | 7 scans left | 7.48"
  expect tab.address() == "/?tour=1" and tab.is_visible("Give up")
  tab.back()
  expect text_of(tab, "#outcome") == "Survey lost"
}
