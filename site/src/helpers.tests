// Steps and questions that the page tests share. They work out positions on their own, and not
// with the page's ruler.
import test_tabs { BrowserTab, css, open_tab }

pub fn chart() -> Text { css("#chart") }

pub fn open_sky(address: Str = "/") -> BrowserTab {
  tab = open_tab(address)
  tab.set_frame_rate(4)
  tab
}

pub fn text_of(tab: BrowserTab, selector: Str) -> Text { tab.texts(css(selector)).join(" | ") }

pub fn ring_x(tab: BrowserTab, hours: F64) -> F64 {
  24.0 + (tab.bounding_box(chart()).width - 48.0) * (hours / 7.0).ln() / (16.0 / 7.0).ln()
}

pub fn track_x(tab: BrowserTab, hours: F64) -> F64 {
  24.0 + (tab.bounding_box(chart()).width - 48.0) * (hours / 17.0).ln() / (38.0 / 17.0).ln()
}

pub fn press_track(tab: BrowserTab, hours: F64) {
  tab.point_at(chart(), track_x(tab, hours), 218.0)
  tab.pointer_down()
  tab.pointer_up()
}

pub fn press_ring(tab: BrowserTab, hours: F64) {
  tab.point_at(chart(), ring_x(tab, hours), 60.0)
  tab.pointer_down()
  tab.pointer_up()
}

pub fn tap_chart(tab: BrowserTab, x: F64, y: F64) {
  tab.finger_down(chart(), x, y)
  tab.finger_up()
}

// How much red the chart's ring has at a place, which serves for its brightness.
pub fn ring_light(tab: BrowserTab, hours: F64) -> Int {
  tab.color_at(chart(), ring_x(tab, hours), 60.0).r
}

pub fn try_ratio(tab: BrowserTab, ratio: Str) { tab.click(css("#suspects button", showing: ratio)) }

pub fn check_prediction(tab: BrowserTab, hours: Str) {
  tab.click(css("#predictions button", showing: hours))
}

pub fn name_orbit(tab: BrowserTab, hours: F64) {
  press_track(tab, hours)
  tab.click("Name this orbit")
}

pub fn give_up(tab: BrowserTab) {
  tab.click("Give up")
  tab.click("Show the moons")
}
