// A click often closes a dialog or opens the next card. Whatever then lies under the pointer gets
// the second half of a double click, so a control that costs something has to ignore that.
pub fn is_deliberate(event: PointerEvent) -> Bool { event.click_count <= 1 }
