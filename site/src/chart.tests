import test_tabs { wait }
import ./helpers { chart, open_sky, press_ring, ring_light, ring_x, text_of }

with test_tabs

test "a scan sharpens just its own strip, and shows the gap in it" {
  tab = open_sky()
  expect ring_light(tab, 9.048) > 80
  press_ring(tab, 9.1)
  wait(1s)
  expect text_of(tab, "#news") == "A gap! Dust there would lap in 9.05 h."
  expect text_of(tab, "#scans-left") == "6 scans left"
  expect ring_light(tab, 9.048) < 10
  expect ring_light(tab, 8.98) > 190 and ring_light(tab, 9.22) > 190
  expect ring_light(tab, 8.94) < 140 and ring_light(tab, 9.26) < 140
}

test "a smudge is dark, but may turn out to be only dust" {
  tab = open_sky()
  expect text_of(tab, "#smudges button") == "≈11.30 | ≈12.45"
  expect ring_light(tab, 12.45) < 70 and ring_light(tab, 11.9) > 90
  tab.click("Scan the smudge at 12.45 h")
  wait(1s)
  expect text_of(tab, "#news") == "No gap near 12.45 h, only dust."
  expect text_of(tab, "#smudges button:enabled") == "≈11.30"
  expect ring_light(tab, 12.45) > 190
}

test "pressing a scanned strip again costs nothing" {
  tab = open_sky()
  press_ring(tab, 10.0)
  press_ring(tab, 10.05)
  expect text_of(tab, "#news") == "You've already scanned there."
  expect text_of(tab, "#scans-left") == "6 scans left"
}

test "a press that's dragged off the ring, or interrupted, scans nothing" {
  tab = open_sky()
  tab.point_at(chart(), ring_x(tab, 10.0), 60.0)
  tab.pointer_down()
  tab.point_at(chart(), ring_x(tab, 10.0), -40.0)
  tab.pointer_up()
  tab.finger_down(chart(), ring_x(tab, 10.0), 60.0)
  tab.cancel_touch()
  expect text_of(tab, "#scans-left") == "7 scans left"
}

test "the scans run out" {
  tab = open_sky()
  for hours in 8..=15 { press_ring(tab, F64(hours)) }
  expect text_of(tab, "#news") == "You have no scans left."
  expect text_of(tab, "#scans-left") == "0 scans left"
}
