// A touch that scrolls the page changes nothing.
import random
import test_tabs { BrowserTab, css, wait }
import ./helpers {
  chart, fly_on, open_on_phone, scan_a_smudge, scan_smudge, stroke, take_smudge, tap_chart, text_of,
  track_x,
}
import ./rules/helpers as samples { begun_skies }
import ./storage_helpers { games_to_look_at, saved_journal, saved_text, store_games, store_text }

with test_tabs

fn scroll_from_track(tab: BrowserTab) {
  (x, top) = (track_x(tab, 25.0), tab.bounding_box(css(".stage")).y)
  stroke(tab, :finger, chart(), [(x, 218.0), (x, 18.0)])
  expect tab.bounding_box(css(".stage")).y < top
}

test "scrolling from the moons' track of a new sky pushes out none of 30 kept games" {
  set_time_limit(120s)
  tab = open_on_phone("/?tour=1")
  take_smudge(tab, "9.29", "2:1")
  fly_on(tab, "Vega 1 with 9 scans")
  scan_smudge(tab, "7.47")
  store_games(tab, saved_journal(tab).games + begun_skies(:solo, 2, 30))
  tab.visit("/?sky=trio-77")
  scroll_from_track(tab)
  expect tab.count(css(".moon"), showing: "Not placed yet") == 3
  expect saved_journal(tab).games.size == 30
  tab.visit("/?tour=1")
  expect text_of(tab, "#stop, #scans-left, #gaps button") == "Stop 2 of 4 | 8 scans left | 7.48"
}

fn tour_on_offer(tab: BrowserTab) -> Text {
  tab.click("New sky")
  offer = text_of(tab, ".tours .primary")
  tab.press("escape")
  wait(1s)
  offer
}

test "scrolling from the moons' track doesn't count as playing a tour, but a tap there does" {
  set_time_limit(120s)
  tab = open_on_phone("/?tour=1")
  scan_a_smudge(tab)
  tab.visit("/?tour=2")
  scan_a_smudge(tab)
  tab.visit("/?tour=1")
  scroll_from_track(tab)
  expect tour_on_offer(tab) == "Continue tour 2"
  tap_chart(tab, track_x(tab, 25.0), 218.0)
  expect text_of(tab, ".moon > .ghost b") == "25.00 h"
  expect tour_on_offer(tab) == "Continue tour 1"
}

test "no touch that the browser takes over changes the notebook, or anything that's saved" {
  set_time_limit(4m)
  tab = open_on_phone("/?sky=solo-28")
  store_text(tab, games_to_look_at())
  tab.visit(each("/?sky=duet-1", "/?sky=trio-77"))
  (shown, kept) = (text_of(tab, "aside"), saved_text(tab))
  var rng = random.new(1)

  // These are two trial moons, a dot and bare track, and each is tried at a random height too.
  for hours in [20.0, 30.0, 22.43, 35.0] {
    for y in [218.0, F64(rng.below(250))] {
      x = track_x(tab, hours)
      tab.scroll_by(css(".coach"), 0.0, -1000.0)
      (shake, drift) = (F64(rng.below(13) - 6), F64(rng.below(81) - 40))
      stroke(tab, :finger, chart(), [(x, y), (x + shake, y), (x + drift, y - 150.0)])
      expect text_of(tab, "aside") == shown and saved_text(tab) == kept

      // A browser may also take over late, once a drag is under way.
      tab.finger_down(chart(), x, y)
      tab.finger_move(chart(), x - 40.0, y)
      tab.cancel_touch()
      expect text_of(tab, "aside") == shown and saved_text(tab) == kept
    }
  }
}
