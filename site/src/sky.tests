import test_tabs { BrowserTab, TestColor, css, wait }
import ./helpers { name_orbit, open_sky, press_track, scan_smudge, stroke, text_of, try_ratio }
import ./rules/dealer { Level, SkyId, deal }
import ./rules/resonance { ticks_per_hundredth }

with test_tabs

fn picture() -> Text { css("#sky") }

fn camera_of(tab: BrowserTab) -> Camera {
  box = tab.bounding_box(picture())
  Camera(Frame { width: box.width, height: box.height })
}

// A point on the left of the ring, where it's widest and has no shadow.
fn ring_point(tab: BrowserTab, hundredths: Int) -> (F64, F64) {
  camera = camera_of(tab)
  camera.project(camera.radius_of_lap(hundredths * ticks_per_hundredth), 0.5)
}

fn light_at(tab: BrowserTab, hundredths: Int) -> Int {
  (x, y) = ring_point(tab, hundredths)
  tab.color_at(picture(), x, y).r
}

test "a click on the ring scans it, and the gap shows there" {
  tab = open_sky()
  stroke(tab, :mouse, picture(), [ring_point(tab, 1365)])
  wait(1s)
  expect text_of(tab, "#news") == "A gap! Dust there would lap in 13.57 h."
  expect light_at(tab, 1357) < 60 and light_at(tab, 1373) > 170 and light_at(tab, 1420) < 140
}

test "the planet hides the ring behind it, and a finger can't scan the sky" {
  tab = open_sky()
  camera = camera_of(tab)
  stroke(tab, :mouse, picture(), [camera.project(camera.ring_radius(0.2), 0.25)])
  stroke(tab, :finger, picture(), [ring_point(tab, 1000)])
  expect text_of(tab, "#scans-left") == "7 scans left"
}

test "a drag from a moon or from empty sky to the ring scans nothing, but a click there does" {
  set_time_limit(120s)
  tab = open_sky("/?tour=1")
  tab.set_reduced_motion(true)
  scan_smudge(tab, "9.29")
  try_ratio(tab, "2:1")
  for from in [(216.0, 368.0), (60.0, 150.0)] {
    stroke(tab, :mouse, picture(), [from, (246.0, 338.0)])
  }

  for _ in 0..2 {
    expect text_of(tab, "#scans-left, .moon > .ghost b") == "3 scans left | 18.49 h"
    tab.reload()
  }

  stroke(tab, :mouse, picture(), [(246.0, 338.0)])
  expect text_of(tab, "#news, #scans-left") == "No gap near 13.27 h, only dust. | 2 scans left"
}

test "a press scans just when it begins on the ring, and is let go within 5 pixels" {
  set_time_limit(4m)
  tab = open_sky("/?sky=quartet-1")
  camera = camera_of(tab)

  // Each press begins this far across the ring, and at its left, where outward is toward -x.
  var scans = 0
  for (across, slip, is_scan) in [
    (0.1, (0.0, 0.0), true), (0.2, (5.0, 0.0), true), (0.3, (-3.0, 4.0), true),
    (0.99, (-4.0, 0.0), true), (0.5, (6.0, 0.0), false), (0.6, (4.0, -4.0), false),
    (0.7, (0.0, 6.0), false), (0.8, (40.0, 10.0), false), (0.9, (-60.0, 0.0), false),
    (1.015, (5.0, 0.0), false), (1.3, (100.0, 0.0), false), (-0.1, (-90.0, 0.0), false),
  ] {
    (x, y) = camera.project(camera.ring_radius(across), 0.5)
    from = (x.round(), y.round())
    stroke(tab, :mouse, picture(), [from, (from.0 + slip.0, from.1 + slip.1)])
    if is_scan { scans += 1 }
    expect text_of(tab, "#scans-used") == "{scans} used · par 11"
    wait(1s)
  }
}

fn moving_color(tab: BrowserTab, radius: F64, laps: F64) -> TestColor {
  (x, y) = camera_of(tab).project(radius, laps)
  tab.color_at(css("#sky-motion"), x, y)
}

// Moon A starts 0.62 of the way round, so dust that makes three laps to its one has made 1.86.
test "grains of dust keep each rhythm with a moon, and stand still if motion is reduced" {
  tab = open_sky()
  tab.set_reduced_motion(true)
  press_track(tab, 24.0)
  wait(1s)
  for (hundredths, laps) in [(800, 1.86), (960, 1.55)] {
    radius = camera_of(tab).radius_of_lap(hundredths * ticks_per_hundredth)
    expect moving_color(tab, radius, laps) == TestColor { r: 201, g: 162, b: 255, a: 255 }
  }
}

test "a moon with a lap of 24 hours goes a tenth of the way round in two seconds" {
  tab = open_sky()
  tab.set_frame_rate(30)
  wait(250ms)
  press_track(tab, 24.0)
  wait(2s)
  radius = camera_of(tab).radius_of_orbit(2400)
  expect moving_color(tab, radius, 0.72).a == 255 and moving_color(tab, radius, 0.62).a < 255
}

// A point on the planet's sunlit side, above the ring.
fn planet_color(tab: BrowserTab) -> (Int, Int, Int) {
  camera = camera_of(tab)
  radius = camera.planet_radius()
  color = tab.color_at(picture(), camera.x - 0.4 * radius, camera.y - 0.4 * radius)
  (color.r, color.g, color.b)
}

test "Saturn keeps the color that it was published with" {
  expect planet_color(open_sky()) == (212, 188, 154)
}

test "a number's four planets have plainly different colors, alone and on its tour" {
  set_time_limit(4m)
  number = each(1, 9999)
  skies = Level.all.map(level => SkyId { level, number })
  tab = open_sky()
  var colors = List<(Int, Int, Int)>()
  for sky in skies {
    tab.visit("/?sky={sky.code()}")
    (r, g, b) = planet_color(tab)
    for other in colors {
      expect (r - other.0).abs() + (g - other.1).abs() + (b - other.2).abs() >= 60
    }

    colors.push((r, g, b))
  }

  tab.visit("/?tour={number}")
  for stop, sky in skies {
    expect planet_color(tab) == colors[stop]
    if sky.level == :quartet { break }
    for moon in deal(sky).system.moons { name_orbit(tab, F64(moon) / 100.0) }
    wait(1s)
    tab.click(css(".ending button", showing: "Fly on"))
  }
}
