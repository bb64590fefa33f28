// Steps and questions that the page tests share. They work out positions on their own, and not
// with the page's ruler.
import test_tabs { BrowserTab, css, open_blank_tab, open_tab, wait }

pub fn chart() -> Text { css("#chart") }

pub fn open_sky(address: Str = "/", browser: Str = "tab") -> BrowserTab {
  tab = open_tab(address, browser: browser)
  tab.set_frame_rate(4)
  tab
}

pub fn open_on_phone(address: Str, width: Int = 390, height: Int = 800) -> BrowserTab {
  tab = open_blank_tab()
  tab.add_touch_screen()
  tab.resize(width, height)
  tab.visit(address)
  tab.set_frame_rate(4)
  tab
}

pub fn text_of(tab: BrowserTab, selector: Str) -> Text { tab.texts(css(selector)).join(" | ") }

pub fn ring_x(tab: BrowserTab, hours: F64) -> F64 {
  24.0 + (tab.bounding_box(chart()).width - 48.0) * (hours / 7.0).ln() / (16.0 / 7.0).ln()
}

pub fn track_x(tab: BrowserTab, hours: F64) -> F64 {
  24.0 + (tab.bounding_box(chart()).width - 48.0) * (hours / 17.0).ln() / (38.0 / 17.0).ln()
}

pub type Hand = mouse | finger

// Presses a canvas at the first point, moves to each of the others in turn, and lets go.
pub fn stroke(tab: BrowserTab, hand: Hand, canvas: Str, points: [(F64, F64)]) {
  (start, moves) = (points[0], points[1..])
  match hand {
    :mouse => {
      tab.point_at(canvas, start.0, start.1)
      tab.pointer_down()
      for (x, y) in moves { tab.point_at(canvas, x, y) }
      tab.pointer_up()
    }
    :finger => {
      tab.finger_down(canvas, start.0, start.1)
      for (x, y) in moves { tab.finger_move(canvas, x, y) }
      tab.finger_up()
    }
  }
}

pub fn press_track(tab: BrowserTab, hours: F64) {
  stroke(tab, :mouse, chart(), [(track_x(tab, hours), 218.0)])
}

pub fn press_ring(tab: BrowserTab, hours: F64) {
  stroke(tab, :mouse, chart(), [(ring_x(tab, hours), 60.0)])
}

pub fn tap_chart(tab: BrowserTab, x: F64, y: F64) { stroke(tab, :finger, chart(), [(x, y)]) }

// How much red the chart's ring has at a place, which serves for its brightness.
pub fn ring_light(tab: BrowserTab, hours: F64) -> Int {
  tab.color_at(chart(), ring_x(tab, hours), 60.0).r
}

pub fn try_ratio(tab: BrowserTab, ratio: Str) { tab.click(css("#suspects button", showing: ratio)) }

pub fn check_prediction(tab: BrowserTab, hours: Str) {
  tab.click(css("#predictions button", showing: hours))
}

pub fn name_orbit(tab: BrowserTab, hours: F64) {
  press_track(tab, hours)
  tab.click("Name this orbit")
}

pub fn give_up(tab: BrowserTab) {
  tab.click("Give up")
  tab.click("Show the moons")
}

// What a screen reader says of each suspect's tile that's struck through.
pub fn struck_tiles(tab: BrowserTab) -> List<Text> {
  tab.texts(css("#suspects .ruled-out b"))
    .map(ratio => tab.name_of(css("#suspects button", showing: ratio)))
}

// How a suspect's dot looks, going by its middle and its rim.
pub fn dot_at(tab: BrowserTab, hours: F64) -> Text {
  middle = tab.color_at(chart(), track_x(tab, hours), 218.0)
  if (middle.r, middle.g, middle.b) == (233, 201, 139) { return "gold" }
  rim = tab.color_at(chart(), track_x(tab, hours), 214.5)
  is_gray = [rim.r, rim.g, rim.b].all(part => 120 <= part <= 185)
  if middle.r < 20 and is_gray { "hollow gray" } else { "none" }
}

pub fn scan_smudge(tab: BrowserTab, hours: Str) { tab.click("Scan the smudge at {hours} h") }

pub fn scan_a_smudge(tab: BrowserTab) { tab.click(css("#smudges button:nth-child(1 of :enabled)")) }

// Scans a smudge, tries a ratio and names that orbit.
pub fn take_smudge(tab: BrowserTab, hours: Str, ratio: Str) {
  scan_smudge(tab, hours)
  try_ratio(tab, ratio)
  tab.click("Name this orbit")
}

// A press that came at once would be dropped, as half of a double click.
pub fn fly_on(tab: BrowserTab, destination: Str) {
  wait(1s)
  tab.click("Fly on to {destination}")
}

// Tour 1's first moon is at 18.49 hours, and this names it in two scans.
pub fn win_first_stop(tab: BrowserTab) {
  scan_smudge(tab, "9.29")
  try_ratio(tab, "2:1")
  check_prediction(tab, "7.40")
  tab.click("Name this orbit")
}
