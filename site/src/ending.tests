import test_tabs { wait }
import ./helpers { open_sky, press_ring, press_track, ring_light, text_of, try_ratio }

with test_tabs

test "naming the last moon wins, and shows every gap in the ring" {
  tab = open_sky()
  for hours in [11.3, 8.0, 10.0, 12.0] { press_ring(tab, hours) }
  try_ratio(tab, "2:1")
  tab.double_click("Name this orbit")
  wait(3s)
  expect text_of(tab, "#news") == "There it is: Mimas, with a lap of 22.62 h!"
  expect text_of(tab, "#outcome") == "Survey complete"
  expect text_of(tab, "#stars b") == "★ | ★ | ★"
  expect text_of(tab, ".moon > .ghost") == "A Mimas 22.62 h"
  for hours in [7.54, 9.048, 11.31, 13.572, 15.08] { expect ring_light(tab, hours) < 10 }
  for hours in [7.2, 9.5, 12.45, 15.5] { expect ring_light(tab, hours) > 190 }
}

test "a wrong orbit costs one star, and a fifth scan another" {
  tab = open_sky()
  for hours in [11.3, 8.0, 10.0, 12.0, 14.0] { press_ring(tab, hours) }
  try_ratio(tab, "3:1")
  tab.click("Name this orbit")
  expect text_of(tab, "#news") == "No moon orbits at 33.93 h."
  expect text_of(tab, "#misses") == "The next miss loses"
  try_ratio(tab, "3:1")
  expect tab.is_disabled("Name this orbit")
  try_ratio(tab, "2:1")
  tab.click("Name this orbit")
  expect text_of(tab, "#stars b") == "★ | ☆ | ☆"
}

test "two wrong orbits lose, and then the moon is shown and nothing can be moved" {
  tab = open_sky()
  for hours in [20.0, 30.0] {
    press_track(tab, hours)
    tab.click("Name this orbit")
  }

  press_track(tab, 25.0)
  press_ring(tab, 11.3)
  expect text_of(tab, "#outcome") == "Survey lost"
  expect text_of(tab, "#stars b") == "☆ | ☆ | ☆"
  expect text_of(tab, ".moon > .ghost") == "A Mimas was at 22.62 h"
  expect text_of(tab, "#scans-left") == "7 scans left"
}

test "giving up asks first" {
  tab = open_sky()
  tab.click("Give up")
  tab.click("Keep looking")
  expect not tab.is_visible("Survey lost")
  tab.click("Give up")
  tab.click("Show the moons")
  expect tab.is_visible("Survey lost")
}
