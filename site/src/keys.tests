import test_tabs { BrowserTab }
import ./helpers { chart, open_sky, press_ring, press_track, ring_x, text_of, try_ratio }
import ./rules/notebook { Notebook }
import ./rules/resonance { gaps_of, innermost_orbit, outermost_orbit }

with test_tabs

test "the keys aim, scan, try each ratio in turn and slide the moon" {
  tab = open_sky()
  for _ in 0..8 { tab.press("right") }
  tab.press("s")
  tab.press("s")
  expect text_of(tab, "#gaps button") == "11.31" and text_of(tab, "#scans-left") == "6 scans left"
  for orbit in ["33.93 h", "28.28 h", "22.62 h", "18.85 h", "33.93 h"] {
    tab.press("r")
    expect text_of(tab, ".moon > .ghost b") == orbit
  }

  tab.press(",")
  expect text_of(tab, ".moon > .ghost b") == "33.89 h"
}

test "with the mouse off the ring, the left arrow aims just inside the ring's middle" {
  tab = open_sky()
  for key in ["left", "s"] { tab.press(key) }
  expect text_of(tab, "#news, #scans-left") == "No gap near 10.50 h, only dust. | 6 scans left"
}

test "a slide starts a moon in the middle of the track, and can't take one off its end" {
  tab = open_sky()
  tab.press(".")
  expect text_of(tab, ".moon > .ghost") == "A 25.46 h 0 of 4 gaps seen"
  press_track(tab, 17.0)
  tab.press(",")
  expect text_of(tab, ".moon > .ghost b") == "17.00 h"
  tab.press(".")
  expect text_of(tab, ".moon > .ghost b") == "17.04 h"
}

test "sliding a gap's suspects doesn't show which is real" {
  tab = open_sky()
  press_ring(tab, 9.05)
  for ratio in ["3:1", "5:2", "2:1"] {
    for slide in [",", "."] {
      try_ratio(tab, ratio)
      tab.press(slide)
      expect text_of(tab, ".moon > .ghost small").starts_with("1 of ")
    }
  }
}

test "every suspect of every gap matches it after one slide, and none does after two" {
  for moon in innermost_orbit..=outermost_orbit {
    for gap in gaps_of(moon) {
      for ratio in Ratio.all {
        start = suspect(gap, ratio) else continue
        for slides in -2..=2 {
          trial = Orbit.of(start + slides * slide_step) else continue
          finding = Notebook { gaps: [gap] }.finding(trial, ratio)
          expect (finding == some(:matched(gap))) == (slides.abs() <= 1)
        }
      }
    }
  }
}

test "the help works an example, and keys don't reach the game behind it" {
  tab = open_sky()
  tab.press("right")
  tab.click("How to play")
  expect text_of(tab, "#example span") == "8.00 h | 9.60 h | 12.00 h | 14.40 h | 16.00 h"
  expect text_of(tab, ".help li").contains("gaps from different moons can mimic one")
  tab.press("s")
  tab.click("Back to the sky")
  expect text_of(tab, "#scans-left") == "7 scans left"
}

// Whether the aim's color shows just below the ring, as a marker's tip or a strip's edge does.
fn is_lit(tab: BrowserTab, x: F64) -> Bool {
  color = tab.color_at(chart(), x, 105.0)
  color.b > 200 and color.g > 200 and color.r < 170
}

fn aim_at(tab: BrowserTab, hours: F64) -> Text {
  x = ring_x(tab, hours)
  if not is_lit(tab, x) { return "none" }
  if is_lit(tab, x - 4.0) or is_lit(tab, x + 4.0) { "strip" } else { "marker" }
}

test "over scanned ring, the keyboard's aim is a thin marker" {
  tab = open_sky()
  tab.press("right")
  expect aim_at(tab, 10.67) == "strip"
  tab.press("s")
  expect text_of(tab, "#news") == "No gap near 10.67 h, only dust."
  tab.press("right")
  expect aim_at(tab, 10.76) == "marker" and aim_at(tab, 10.67) == "none"

  // Its hours are written above it, in a brighter blue than the axis has.
  x = ring_x(tab, 10.76)
  expect List
    .filled_by(12, step => tab.color_at(chart(), x - F64(step), 12.0))
    .any(it => it.b > 200)
  tab.press("s")
  expect text_of(tab, "#scans-left") == "6 scans left"
}

test "the keyboard's aim always shows, and as a strip only where a scan is on offer" {
  set_time_limit(120s)
  has_scans = each(true, false)
  tab = open_sky()
  scans = [11.0, 11.4]
  for hours in scans { press_ring(tab, hours) }
  if not has_scans {
    for hours in [7.2, 8.0, 8.5, 9.5, 14.0] { press_ring(tab, hours) }
  }

  // With the mouse off the ring, the walk starts in the middle. It passes the gap at 11.31 hours.
  tab.point_at(chart(), 30.0, 218.0)
  for step in 51..=66 {
    tab.press("right")
    hours = 7.0 * (16.0 / 7.0).pow(F64(step) / 100.0)
    is_on_offer = has_scans and scans.all(scan => (hours / scan - 1.0).abs() > 0.015)
    expect aim_at(tab, hours) == if is_on_offer { "strip" } else { "marker" }
  }
}

test "the mouse takes the aim back from the keys, and needs no marker" {
  tab = open_sky()
  for key in ["right", "s"] { tab.press(key) }
  expect aim_at(tab, 10.67) == "marker"
  tab.point_at(chart(), ring_x(tab, 10.76), 60.0)
  expect aim_at(tab, 10.67) == "none" and aim_at(tab, 10.76) == "none"
}
