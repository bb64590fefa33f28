import math { tau }
import test_tabs { BrowserTab, wait }
import ./helpers {
  Hand, chart, check_prediction, open_on_phone, open_sky, press_ring, press_track, ring_light,
  ring_x, scan_smudge, stroke, tap_chart, text_of, track_x, try_ratio,
}
import ./storage_helpers { saved_journal, saved_text }

with test_tabs

test "a scan sharpens just its own strip, and shows the gap in it" {
  tab = open_sky()
  expect ring_light(tab, 9.048) > 80
  press_ring(tab, 9.1)
  wait(1s)
  expect text_of(tab, "#news") == "A gap! Dust there would lap in 9.05 h."
  expect text_of(tab, "#scans-left") == "6 scans left"
  expect ring_light(tab, 9.048) < 10
  expect ring_light(tab, 8.98) > 190 and ring_light(tab, 9.22) > 190
  expect ring_light(tab, 8.94) < 140 and ring_light(tab, 9.26) < 140
}

test "a smudge is dark, but may turn out to be only dust" {
  tab = open_sky()
  expect text_of(tab, "#smudges button") == "11.30 | 12.45"
  expect ring_light(tab, 12.45) < 70 and ring_light(tab, 11.9) > 90
  scan_smudge(tab, "12.45")
  wait(1s)
  expect text_of(tab, "#news") == "No gap near 12.45 h, only dust."
  expect text_of(tab, "#smudges button:enabled") == "11.30"
  expect ring_light(tab, 12.45) > 190
}

test "pressing a scanned strip again costs nothing" {
  tab = open_sky()
  press_ring(tab, 10.0)
  press_ring(tab, 10.05)
  expect text_of(tab, "#news") == "You've already scanned there."
  expect text_of(tab, "#scans-left") == "6 scans left"
}

test "a press that's dragged off the ring, or interrupted, scans nothing" {
  tab = open_sky()
  stroke(tab, :mouse, chart(), [(ring_x(tab, 10.0), 60.0), (ring_x(tab, 10.0), -40.0)])
  tab.finger_down(chart(), ring_x(tab, 10.0), 60.0)
  tab.cancel_touch()
  expect text_of(tab, "#scans-left") == "7 scans left"
}

test "the scans run out" {
  tab = open_sky()
  for hours in 8..=15 { press_ring(tab, F64(hours)) }
  expect text_of(tab, "#news") == "You have no scans left."
  expect text_of(tab, "#scans-left") == "0 scans left"
}

test "a dragged moon clicks into an orbit that explains a gap, and scans nothing on the way" {
  tab = open_sky()
  press_ring(tab, 11.3)
  tab.point_at(chart(), track_x(tab, 30.0), 218.0)
  tab.pointer_down()
  expect text_of(tab, ".moon > .ghost") == "A 30.00 h 0 of 3 gaps seen"
  tab.point_at(chart(), track_x(tab, 22.5), 60.0)
  tab.pointer_up()
  tab.point_at(chart(), track_x(tab, 35.0), 218.0)
  expect text_of(tab, ".moon > .ghost") == "A 22.62 h 1 of 5 gaps seen"
  expect text_of(tab, "#scans-left") == "6 scans left"
}

test "picking a moon up doesn't move it, and an interrupted drag puts it back" {
  tab = open_sky()
  tab.finger_down(chart(), track_x(tab, 20.0), 218.0)
  tab.cancel_touch()
  expect text_of(tab, ".moon > .ghost") == "A Not placed yet"

  press_track(tab, 30.0)
  press_track(tab, 30.2)
  tab.finger_down(chart(), track_x(tab, 30.0), 218.0)
  tab.finger_move(chart(), track_x(tab, 20.0), 218.0)
  expect text_of(tab, ".moon > .ghost b") == "20.00 h"
  tab.cancel_touch()
  expect text_of(tab, ".moon > .ghost b") == "30.00 h"
}

test "the right button does nothing, and the left places a moon only when it's let go" {
  (tab, other) = (open_sky(), open_sky())
  for (x, y) in [(ring_x(tab, 11.3), 60.0), (track_x(tab, 25.0), 218.0)] {
    tab.point_at(chart(), x, y)
    tab.right_click(chart())
  }

  expect text_of(tab, "#scans-left, .moon > .ghost") == "7 scans left | A Not placed yet"
  tab.point_at(chart(), track_x(tab, 30.0), 218.0)
  tab.pointer_down()
  expect text_of(tab, ".moon > .ghost b") == "30.00 h"
  expect text_of(other, ".moon > .ghost") == "A Not placed yet" and saved_text(tab) is none
  tab.pointer_up()
  for either in [tab, other] { expect text_of(either, ".moon > .ghost b") == "30.00 h" }
  expect saved_journal(tab).games.size == 1
}

test "two fingers on the ring scan nothing" {
  tab = open_sky()
  tab.finger_down(chart(), ring_x(tab, 9.0), 60.0)
  tab.finger_down(chart(), ring_x(tab, 12.0), 60.0, finger: 2)
  tab.finger_up()
  tab.finger_up(finger: 2)
  expect text_of(tab, "#scans-left") == "7 scans left"
}

fn badge_color(tab: BrowserTab, hours: F64) -> (Int, Int, Int) {
  color = tab.color_at(chart(), ring_x(tab, hours), 111.5)
  (color.r, color.g, color.b)
}

test "a prediction is marked green where there's a gap, and red where there's none" {
  tab = open_sky()
  press_ring(tab, 11.3)
  try_ratio(tab, "5:2")
  press_ring(tab, 14.1)
  wait(1s)
  expect badge_color(tab, 11.31) == (123, 227, 164)
  expect badge_color(tab, 14.14) == (255, 133, 133)
  expect badge_color(tab, 9.43).2 > badge_color(tab, 9.43).0
  expect badge_color(tab, 13.57) == (0, 0, 0)
}

test "a prediction on the edge of a scan can still be checked by pressing it" {
  tab = open_sky()
  press_ring(tab, 9.86)
  press_track(tab, 30.0)
  expect text_of(tab, "#predictions button").starts_with("3:1 10.00 Scan")
  for _ in 0..2 { press_ring(tab, 9.98) }
  expect text_of(tab, "#predictions button").starts_with("3:1 10.00 no gap")
  expect text_of(tab, "#scans-left") == "5 scans left"
}

test "a smudge that's only partly scanned can still be scanned from its button" {
  tab = open_sky()
  press_ring(tab, 11.14)
  expect text_of(tab, "#gaps button") == ""
  scan_smudge(tab, "11.30")
  expect text_of(tab, "#gaps button") == "11.31"
}

test "a scan that only covers a known gap again doesn't call it dust" {
  tab = open_sky()
  press_ring(tab, 11.16)
  expect text_of(tab, "#gaps button") == "11.31"
  scan_smudge(tab, "11.30")
  expect text_of(tab, "#news") == "No new gap near 11.30 h."
}

test "the track has a gold dot for each suspect, and a moon where it was placed" {
  tab = open_sky()
  press_ring(tab, 11.3)
  press_track(tab, 25.0)
  wait(1s)
  for hours in [18.85, 22.62, 28.28, 33.93] {
    expect tab.color_at(chart(), track_x(tab, hours), 218.0).r == 233
  }

  expect tab.color_at(chart(), track_x(tab, 25.0), 227.0).a == 255
  expect tab.color_at(chart(), track_x(tab, 27.0), 227.0).a == 0
}

test "dragging a moon that isn't in hand moves that one" {
  tab = open_sky("/?sky=duet-1")
  press_track(tab, 20.0)
  tab.click("B Not placed yet")
  press_track(tab, 30.0)
  stroke(tab, :mouse, chart(), [(track_x(tab, 20.0), 218.0), (track_x(tab, 25.0), 218.0)])
  expect text_of(tab, ".moon > .ghost b") == "25.00 h | 30.00 h"
}

test "on a phone, a tap on the rim of a question mark checks its prediction" {
  tab = open_sky()
  tab.resize(360, 740)
  press_track(tab, 22.62)
  tap_chart(tab, ring_x(tab, 9.05) + 6.0, 117.0)
  expect text_of(tab, "#news") == "A gap! Dust there would lap in 9.05 h."
}

test "a tap anywhere on a mark below the ring counts as one on its middle" {
  set_time_limit(120s)
  (width, offset, y) = each((320, -7.0, 117.0), (320, 7.0, 136.0), (1280, 7.0, 117.0))
  tab = open_sky()
  tab.resize(width, 740)

  // The first is the arrow under a smudge. The others are one moon's badges, each tapped twice.
  tap_chart(tab, ring_x(tab, 11.3) + offset, y)
  expect text_of(tab, "#gaps button") == "11.31"
  try_ratio(tab, "5:2")
  for hours in [9.43, 11.31, 14.14, 9.43, 11.31, 14.14] {
    tap_chart(tab, ring_x(tab, hours) + offset, y)
  }

  expect text_of(tab, "#predictions button") == "3:1 9.43 no gap | 5:2 11.31 gap | 2:1 14.14 no gap"
  expect text_of(tab, "#scans-left") == "4 scans left"
}

test "a question mark beside a gap checks its prediction, and the gap is still free to press" {
  tab = open_sky()
  press_ring(tab, 11.25)
  press_track(tab, 34.24)
  press_ring(tab, 11.33)
  expect text_of(tab, "#scans-left") == "6 scans left"
  tap_chart(tab, ring_x(tab, 11.41), 117.0)
  expect text_of(tab, "#predictions button").starts_with("3:1 11.41 no gap")
}

type Slip = shaky_double_tap | many_fingers(count: Int) | finger_put_back | double_click_on_dialog

fn make_slip(tab: BrowserTab, slip: Slip) {
  match slip {
    :shaky_double_tap => {
      tap_chart(tab, ring_x(tab, 11.3), 60.0)
      wait(150ms)
      tap_chart(tab, ring_x(tab, 11.3) + 18.0, 60.0)
    }
    :many_fingers(count) => {
      for finger in 1..=count {
        tab.finger_down(chart(), 90.0 * F64(finger), 60.0, finger: finger)
      }

      for finger in 1..=count { tab.finger_up(finger: finger) }
    }
    :finger_put_back => {
      tab.finger_down(chart(), 90.0, 60.0, finger: 2)
      for y in [60.0, 218.0] { tap_chart(tab, 600.0, y) }
      tab.finger_up(finger: 2)
    }
    :double_click_on_dialog => {
      tab.click("How to play")
      tab.double_click("Back to the sky")
    }
  }
}

// In a window of this size, the help's last button lies over the moons' track.
test "a slip of the hand neither spends a scan nor moves a moon" {
  set_time_limit(120s)
  slip = each(
    Slip.shaky_double_tap,
    Slip.many_fingers(3),
    Slip.many_fingers(5),
    Slip.finger_put_back,
    Slip.double_click_on_dialog,
  )
  tab = open_sky()
  tab.resize(1280, 650)
  press_ring(tab, 11.3)
  try_ratio(tab, "2:1")
  wait(1s)
  make_slip(tab, slip)
  expect text_of(tab, "#scans-left, .moon > .ghost b") == "6 scans left | 22.62 h"
}

test "on a phone, a tap near a gold dot tries its orbit, and one further off doesn't" {
  set_time_limit(120s)
  (offset, card) = each(
    (3.0, "A 22.62 h 1 of 5 gaps seen"),
    (11.0, "A 22.62 h 1 of 5 gaps seen"),
    (-11.0, "A 22.62 h 1 of 5 gaps seen"),
    (16.0, "A 23.57 h 0 of 5 gaps seen"),
  )
  tab = open_on_phone("/", width: 360, height: 740)
  scan_smudge(tab, "11.30")
  tap_chart(tab, track_x(tab, 22.62) + offset, 218.0)
  expect text_of(tab, ".moon > .ghost") == card
}

test "on a phone, a tap near a hollow dot says why that orbit is ruled out" {
  tab = open_on_phone("/")
  scan_smudge(tab, "11.30")
  try_ratio(tab, "5:2")
  check_prediction(tab, "14.14")
  try_ratio(tab, "3:1")
  tap_chart(tab, track_x(tab, 28.28) + 3.0, 218.0)
  expect text_of(tab, ".moon > .ghost") == "A 28.28 h Ruled out"
  expect text_of(tab, "#advice")
    == "On this orbit, moon A would clear a gap at 14.14 h, but the ring is solid. Try another orbit."
}

test "at any width, a shaky press anywhere within a dot's reach tries just that orbit" {
  set_time_limit(4m)
  (width, (hand, reach)) = (each(320, 700, 1600), each((Hand.finger, 12.0), (Hand.mouse, 4.0)))
  tab = open_sky()
  tab.resize(width, 800)
  scan_smudge(tab, "11.30")
  try_ratio(tab, "5:2")
  check_prediction(tab, "14.14")

  // The presses go round the rim of the reach, and each is on another dot. The third is hollow.
  for turn in 0..12 {
    (hours, angle) = ([18.85, 22.62, 28.28, 33.93][turn % 4], tau * F64(turn) / 12.0)
    (x, y) = (track_x(tab, hours) + reach * angle.cos(), 218.0 + reach * angle.sin())
    shake = [0.0, 3.0, -3.0][turn % 3]
    stroke(tab, hand, chart(), [(x, y), (x + shake, y)])
    expect text_of(tab, ".moon > .ghost b") == "{hours.to_fixed(2)} h"
  }
}

test "a drag from a dot goes where it's taken, and a press on a moon beside one only picks it up" {
  set_time_limit(120s)
  hand = each(Hand.all)
  tab = open_sky()
  tab.resize(360, 740)
  scan_smudge(tab, "11.30")
  dot = track_x(tab, 22.62)

  // Each stroke's points are in pixels from the dot. The moon first ends up over the dot, and then
  // clear of it.
  strokes: List<(List<F64>, Text)> = [
    ([0.0, 20.0, 3.0], "22.80 h"),
    ([0.0, 0.0], "22.80 h"),
    ([3.0, 16.0], "23.57 h"),
    ([7.0, 4.0], "23.57 h"),
    ([2.0, 2.0], "22.62 h"),
  ]
  for (offsets, orbit) in strokes {
    wait(1s)
    stroke(tab, hand, chart(), offsets.map(offset => (dot + offset, 218.0)))
    expect text_of(tab, ".moon > .ghost b") == orbit
  }
}

test "on a dot beside a resting moon, a click moves the moon in hand, and a drag the resting one" {
  (end, cards) = each((22.43, "22.72 h | 22.43 h"), (25.0, "25.00 h"))
  tab = open_sky("/?sky=duet-1")
  scan_smudge(tab, "7.47")
  press_track(tab, 22.72)
  tab.click("B Not placed yet")
  stroke(tab, :mouse, chart(), [(track_x(tab, 22.43), 218.0), (track_x(tab, end), 218.0)])
  expect text_of(tab, ".moon > .ghost b") == cards
}

test "the orbit that's named is the one on the card, even while its moon is under the pointer" {
  tab = open_sky()
  press_track(tab, 30.0)
  tab.pointer_down()
  tab.point_at(chart(), track_x(tab, 22.62), 218.0)
  tab.press_in("Name this orbit", "enter")
  tab.pointer_up()
  expect text_of(tab, "#outcome, #stars b") == "Survey complete | ★ | ★ | ★"
}
