import test_tabs { css, wait }
import ./helpers {
  check_prediction, fly_on, open_sky, press_ring, ring_light, scan_smudge, take_smudge, text_of,
  try_ratio, win_first_stop,
}

with test_tabs

test "a stop that's won shows its whole ring, and its spare scans fly on" {
  set_time_limit(120s)
  tab = open_sky("/?tour=1")
  expect text_of(tab, "#planet, #scans-left") == "Mizar 1 · 1 moon | 4 scans left"
  win_first_stop(tab)
  wait(3s)
  for hours in [7.396, 9.245, 11.094, 12.327] { expect ring_light(tab, hours) < 10 }
  expect tab.count(css("#stars")) == 0
  expect text_of(tab, ".ending button") == "Fly on to Vega 1 with 8 scans"
  expect text_of(tab, "#smudges button, .moon > .ghost") == "A Largo 18.49 h"
  tab.reload()
  fly_on(tab, "Vega 1 with 8 scans")
  expect text_of(tab, "#news") == "You've arrived at Vega 1."
  for address in ["/?tour=1", "/"] {
    expect text_of(tab, "#planet, #scans-left") == "Vega 1 · 2 moons | 8 scans left"
    expect text_of(tab, "#scans-used, #gaps button") == "2 used on this tour"
    expect text_of(tab, "#smudges button").starts_with("7.47")
    tab.visit(address)
  }

  expect tab.address() == "/?tour=1" and text_of(tab, "#scans-left") == "8 scans left"
}

test "with no scans left at a stop, an orbit can still be named" {
  tab = open_sky("/?tour=1")
  for hours in ["10.15", "9.29"] { scan_smudge(tab, hours) }
  try_ratio(tab, "2:1")
  for hours in ["7.40", "11.09"] { check_prediction(tab, hours) }
  press_ring(tab, 12.33)
  expect text_of(tab, "#news, #scans-left") == "You have no scans left. | 0 scans left"
  expect text_of(tab, "#gaps button") == "7.40 | 9.25 | 11.09"
  tab.click("Name this orbit")
  expect text_of(tab, ".ending button") == "Fly on to Vega 1 with 6 scans"
}

test "one miss is forgiven on the whole tour" {
  set_time_limit(120s)
  tab = open_sky("/?tour=1")
  expect text_of(tab, "#misses") == "One miss is forgiven"
  take_smudge(tab, "9.29", "3:1")
  expect text_of(tab, "#news") == "No moon orbits at 27.74 h."
  try_ratio(tab, "2:1")
  tab.click("Name this orbit")
  fly_on(tab, "Vega 1 with 9 scans")
  for _ in 0..2 {
    expect text_of(tab, "#scans-left, #misses") == "9 scans left | The next miss loses"
    tab.reload()
  }

  take_smudge(tab, "7.47", "5:2")
  expect text_of(tab, "#news") == "No moon orbits at 18.69 h."
  expect text_of(tab, ".moon small") == "was at 22.43 h | was at 29.47 h"
}

test "the route says which stops are done, and where the player is" {
  set_time_limit(120s)
  tab = open_sky("/?sky=solo-1")
  expect tab.count(css("#route")) == 0
  tab.visit("/?tour=1")
  ahead = "Deneb 1 (not reached) | Altair 1 (not reached)"
  expect text_of(tab, "#stop, #route li")
    == "Stop 1 of 4 | Mizar 1 (you are here) | Vega 1 (not reached) | {ahead}"
  win_first_stop(tab)
  expect text_of(tab, "#stop, #route li")
    == "Stop 1 of 4 | Mizar 1 (done) | Vega 1 (not reached) | {ahead}"
  fly_on(tab, "Vega 1 with 8 scans")
  expect text_of(tab, "#stop, #route li")
    == "Stop 2 of 4 | Mizar 1 (done) | Vega 1 (you are here) | {ahead}"
  tab.click("Give up")
  expect tab.is_visible("Give up on this tour?")
  tab.click("Show the moons")
  expect text_of(tab, "#route [aria-current=step]") == "Vega 1 (lost)"
}

test "the help explains the tour" {
  tab = open_sky()
  tab.click("How to play")
  help = text_of(tab, "#tour-help")
  expect help.starts_with("The Grand Tour") and help.contains("adds 4, 6, 9 and then 11 scans")
  expect help.ends_with("one for 28 scans or fewer.")
}
