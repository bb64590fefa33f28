import test_tabs
import ./helpers { open_sky, press_ring, try_ratio }

test "sound is off until it's asked for, and a game can be won with it on" with test_tabs {
  tab = open_sky()
  expect tab.attribute("Sound", "aria-pressed") == some("false")
  tab.click("Sound")
  expect tab.attribute("Sound", "aria-pressed") == some("true")
  press_ring(tab, 11.3)
  try_ratio(tab, "2:1")
  tab.click("Name this orbit")
  expect tab.is_visible("Survey complete")
}
