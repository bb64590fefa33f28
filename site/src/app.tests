import test_tabs { css, wait }
import ./helpers {
  chart, check_prediction, open_sky, ring_x, scan_smudge, stroke, tap_chart, text_of, try_ratio,
  win_first_stop,
}

with test_tabs

test "the game that README.md walks through goes as it's shown" {
  tab = open_sky()
  expect text_of(tab, "#planet, #scans-left") == "Saturn · 1 moon | 7 scans left"
  scan_smudge(tab, "11.30")
  expect text_of(tab, "#news") == "A gap! Dust there would lap in 11.31 h."
  expect text_of(tab, "#suspects button:enabled")
    == "3:1 33.93 h | 5:2 28.28 h | 2:1 22.62 h | 5:3 18.85 h"
  try_ratio(tab, "5:2")
  expect text_of(tab, "#predictions button:enabled") == "3:1 9.43 Scan | 2:1 14.14 Scan"
  check_prediction(tab, "14.14")
  expect text_of(tab, ".moon > .ghost") == "A 28.28 h Ruled out"
  try_ratio(tab, "2:1")
  check_prediction(tab, "7.54")
  expect text_of(tab, "#advice") == "That fits, but a moon at 18.85 h would clear the same gaps."
  check_prediction(tab, "9.05")
  expect text_of(tab, "#advice")
    == "3 gaps keep time with moon A. Name its orbit when you're ready."
  tab.click("Name this orbit")
  expect text_of(tab, "#news") == "There it is: Mimas, with a lap of 22.62 h!"
  expect text_of(tab, "#stars b, #scans-used") == "4 used · par 4 | ★ | ★ | ★"
}

test "on a phone, a finger slides to its aim, and the chart stays in view above the buttons" {
  tab = open_sky("/?sky=quartet-42")
  tab.resize(360, 740)
  stroke(tab, :finger, chart(), [(ring_x(tab, 8.0), 60.0), (ring_x(tab, 10.5), 60.0)])
  expect text_of(tab, "#gaps button") == "10.52"
  try_ratio(tab, "3:1")
  tab.click("Name this orbit")
  expect tab.bounding_box(chart()).y >= 0.0
  expect not tab.overflows_horizontally(css("html"))
}

test "a double click that closes a dialog doesn't scan the ring behind it" {
  tab = open_sky()
  tab.click("How to play")
  tab.double_click("Back to the sky")
  expect text_of(tab, "#scans-left") == "7 scans left"
  tab.click("New sky")
  tab.double_click(css(".levels button", showing: "Solo"))
  expect text_of(tab, "#scans-left") == "7 scans left"
  tab.click("New sky")
  tab.point_at(css(".levels button", showing: "Duet"), 20.0, 20.0)
  tab.double_click(css(".levels button", showing: "Duet"))
  expect text_of(tab, "#scans-left") == "9 scans left"
}

test "a double tap that picks a sky doesn't spend its first scan" {
  tab = open_sky()
  tab.resize(360, 740)
  tab.click("New sky")
  trio = css(".levels button", showing: "Trio")
  (button, behind) = (tab.bounding_box(trio), tab.bounding_box(chart()))
  (x, y) = (button.x + 50.0 - behind.x, button.y + 40.0 - behind.y)
  tab.finger_down(trio, 50.0, 40.0)
  tab.finger_up()
  wait(150ms)
  tap_chart(tab, x, y)
  expect text_of(tab, "#scans-left") == "12 scans left"
  wait(1s)
  tap_chart(tab, x, y)
  expect text_of(tab, "#scans-left") == "11 scans left"
}

test "random play on a single sky doesn't break the page" {
  set_time_limit(120s)
  open_sky("/?sky=trio-7").run_random_steps(80)
}

test "random play on a tour doesn't break the page" {
  set_time_limit(120s)
  tab = open_sky("/?tour=1")
  win_first_stop(tab)
  tab.run_random_steps(60)
}
