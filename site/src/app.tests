import test_tabs { css, wait }
import ./helpers { chart, open_sky, ring_x, stroke, tap_chart, text_of, try_ratio, win_first_stop }

with test_tabs

test "on a phone, a finger slides to its aim, and the chart stays in view above the buttons" {
  tab = open_sky("/?sky=quartet-42")
  tab.resize(360, 740)
  stroke(tab, :finger, chart(), [(ring_x(tab, 8.0), 60.0), (ring_x(tab, 10.5), 60.0)])
  expect text_of(tab, "#gaps button") == "10.52"
  try_ratio(tab, "3:1")
  tab.click("Name this orbit")
  expect tab.bounding_box(chart()).y >= 0.0
  expect not tab.overflows_horizontally(css("html"))
}

test "a double click that closes a dialog doesn't scan the ring behind it" {
  tab = open_sky()
  tab.click("How to play")
  tab.double_click("Back to the sky")
  expect text_of(tab, "#scans-left") == "7 scans left"
  tab.click("New sky")
  tab.double_click(css(".levels button", showing: "Solo"))
  expect text_of(tab, "#scans-left") == "7 scans left"
  tab.click("New sky")
  tab.point_at(css(".levels button", showing: "Duet"), 20.0, 20.0)
  tab.double_click(css(".levels button", showing: "Duet"))
  expect text_of(tab, "#scans-left") == "9 scans left"
}

test "a double tap that picks a sky doesn't spend its first scan" {
  tab = open_sky()
  tab.resize(360, 740)
  tab.click("New sky")
  trio = css(".levels button", showing: "Trio")
  (button, behind) = (tab.bounding_box(trio), tab.bounding_box(chart()))
  (x, y) = (button.x + 50.0 - behind.x, button.y + 40.0 - behind.y)
  tab.finger_down(trio, 50.0, 40.0)
  tab.finger_up()
  wait(150ms)
  tap_chart(tab, x, y)
  expect text_of(tab, "#scans-left") == "12 scans left"
  wait(1s)
  tap_chart(tab, x, y)
  expect text_of(tab, "#scans-left") == "11 scans left"
}

test "random play on a single sky doesn't break the page" {
  set_time_limit(120s)
  open_sky("/?sky=trio-7").run_random_steps(80)
}

test "random play on a tour doesn't break the page" {
  set_time_limit(120s)
  tab = open_sky("/?tour=1")
  win_first_stop(tab)
  tab.run_random_steps(60)
}
