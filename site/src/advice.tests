import test_tabs
import ./helpers { check_prediction, open_sky, press_ring, text_of, try_ratio }

with test_tabs

test "the advice leads a newcomer past Saturn's two false moons to Mimas" {
  tab = open_sky()
  expect text_of(tab, "#advice").ends_with("Start with a dark smudge.")
  press_ring(tab, 12.5)
  expect text_of(tab, "#advice").ends_with("Scan another.")
  press_ring(tab, 11.3)
  expect text_of(tab, "#advice").starts_with("Several moons could have cleared this gap.")
  try_ratio(tab, "5:3")
  expect text_of(tab, "#advice")
    .contains("moon A would clear a gap at 12.57 h, but the ring is solid")
  try_ratio(tab, "3:1")
  expect text_of(tab, "#advice").starts_with("If moon A is real")
  check_prediction(tab, "13.57")
  expect text_of(tab, "#advice") == "That fits, but a moon at 22.62 h would clear the same gaps."
  try_ratio(tab, "2:1")
  expect text_of(tab, "#advice") == "That fits, but a moon at 33.93 h would clear the same gaps."
  check_prediction(tab, "7.54")
  expect text_of(tab, "#advice").starts_with("3 gaps keep time with moon A.")
}
