// The guard against double presses. The first half of one often closes a dialog or opens the next
// card, and whatever then lies under the pointer gets the second. So a control that costs something
// ignores that:
//
// - A button, or the planet's picture, acts on a click, and asks `is_deliberate`.
// - The chart starts on pointerdown, which has no click count, so it asks `is_second_half`. That
//   goes by the last release anywhere on the page, which app.stet passes to `note_release`.
// - A mouse may click a moon into place and drag it at once. So the chart hides its releases by
//   `excuse_unless_touch`, and guards its ring at the mousedown that follows, by `is_deliberate`.

pub fn is_deliberate(event: PointerEvent) -> Bool { event.click_count <= 1 }

// The halves of a double press are at most this far apart, in milliseconds and in pixels.
const double_press_time = 500.0
const double_press_reach = 24.0

var last_release: PointerEvent? = none

pub fn note_release(release: PointerEvent) { @last_release = release }

// Keeps a release from bubbling up to `note_release`, so that it can't be a first half.
pub fn excuse_unless_touch(release: PointerEvent) {
  if not release.touch { release.stop_propagation() }
}

pub fn is_second_half(press: PointerEvent) -> Bool {
  first = @last_release else return false
  distance = (press.client_x - first.client_x).hypot(press.client_y - first.client_y)
  press.time_stamp - first.time_stamp <= double_press_time and distance <= double_press_reach
}
