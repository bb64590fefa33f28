import test_tabs { BrowserTab, css, wait }
import ./helpers { open_sky, text_of }
import ./rules/resonance { ticks_per_hundredth }

with test_tabs

fn camera_of(tab: BrowserTab) -> Camera {
  box = tab.bounding_box(css("#sky"))
  Camera(Frame { width: box.width, height: box.height })
}

// A point on the left of the ring, where it's widest and has no shadow.
fn ring_point(tab: BrowserTab, hundredths: Int) -> (F64, F64) {
  camera = camera_of(tab)
  camera.project(camera.radius_of_lap(hundredths * ticks_per_hundredth), 0.5)
}

fn light_at(tab: BrowserTab, hundredths: Int) -> Int {
  (x, y) = ring_point(tab, hundredths)
  tab.color_at(css("#sky"), x, y).r
}

fn click_sky(tab: BrowserTab, point: (F64, F64)) {
  tab.point_at(css("#sky"), point.0, point.1)
  tab.pointer_down()
  tab.pointer_up()
}

test "a click on the ring scans it, and the gap shows there" {
  tab = open_sky()
  click_sky(tab, ring_point(tab, 1365))
  wait(1s)
  expect text_of(tab, "#news") == "A gap! Dust there would lap in 13.57 h."
  expect light_at(tab, 1357) < 60 and light_at(tab, 1373) > 170 and light_at(tab, 1420) < 140
}

test "the planet hides the ring behind it, and a finger can't scan the sky" {
  tab = open_sky()
  camera = camera_of(tab)
  click_sky(tab, camera.project(camera.ring_radius(0.2), 0.25))
  (x, y) = ring_point(tab, 1000)
  tab.finger_down(css("#sky"), x, y)
  tab.finger_up()
  expect text_of(tab, "#scans-left") == "7 scans left"
}
