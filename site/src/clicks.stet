// A click often closes a dialog or opens the next card. Whatever then lies under the pointer gets
// the second half of a double click, so a control that costs something has to ignore that.
pub fn is_deliberate(event: PointerEvent) -> Bool { event.click_count <= 1 }

// The halves of a double press are at most this far apart, in milliseconds and in pixels.
const double_press_time = 500.0
const double_press_reach = 24.0

var last_release: PointerEvent? = none

pub fn note_release(event: PointerEvent) { @last_release = event }

// The same question for a pointer that's just gone down, which has no click count.
pub fn is_second_half(press: PointerEvent) -> Bool {
  first = @last_release else return false
  distance = (press.client_x - first.client_x).hypot(press.client_y - first.client_y)
  press.time_stamp - first.time_stamp <= double_press_time and distance <= double_press_reach
}
