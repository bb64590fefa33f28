import test_tabs { BrowserTab, css, role }
import ./helpers {
  check_prediction, fly_on, give_up, name_orbit, open_sky, scan_smudge, take_smudge, text_of,
  try_ratio,
}

with test_tabs

const largos = "Missed at 27.74 h. It fits the gap at 9.25 h by 3:1, but that is Largo's 2:1 gap."
const rondos = "Missed at 18.69 h. It fits the gap at 7.48 h by 5:2, but that is Rondo's 3:1 gap."

const secret = "Missed at 18.69 h. It fits the gap at 7.48 h by 5:2, "
  + "but a hidden moon clears that gap by another ratio."

fn lines(tab: BrowserTab) -> List<Text> { tab.texts(css("#lessons p")) }

fn has_heading(tab: BrowserTab) -> Bool { tab.is_visible(role(:heading, "Misses")) }

test "a miss says whose gap it fits, and so it does after a reload" {
  tab = open_sky("/?sky=solo-1")
  take_smudge(tab, "9.29", "3:1")
  give_up(tab)
  expect lines(tab) == [largos] and has_heading(tab)
  tab.reload()
  expect lines(tab) == [largos]
}

test "while the game is on, a gap's moon is told only once it's named" {
  tab = open_sky("/?sky=duet-1")
  take_smudge(tab, "7.47", "5:2")
  expect lines(tab) == [secret]
  try_ratio(tab, "3:1")
  expect lines(tab) == [secret]
  tab.click("Name this orbit")
  expect lines(tab) == [rondos]
  expect text_of(tab, "#scans-left, #outcome, #misses") == "8 scans left | The next miss loses"
}

test "a miss's line calls a moon by the name on its card" {
  tab = open_sky("/?sky=duet-1")
  take_smudge(tab, "9.83", "3:1")
  take_smudge(tab, "7.47", "5:2")
  expect lines(tab) == [secret]
  give_up(tab)
  expect text_of(tab, ".moon > .ghost") == "A Rondo 29.47 h | B Minuet was at 22.43 h"
  expect lines(tab)
    == ["Missed at 18.69 h. It fits the gap at 7.48 h by 5:2, but that is Minuet's 3:1 gap."]
}

test "misses that fit no gap give the nearest moon at the end, and fit a phone" {
  tab = open_sky("/?sky=duet-1")
  name_orbit(tab, 27.0)
  expect lines(tab) == ["Missed at 27.00 h. It fits no gap that you've measured."]
  name_orbit(tab, 25.95)
  tab.resize(360, 740)
  expect lines(tab) == [
    "Missed at 27.00 h. The nearest moon is Minuet, at 29.47 h.",
    "Missed at 25.95 h. The nearest moon is Rondo, at 22.43 h.",
  ]
  for part in ["html", "aside", "#lessons"] { expect not tab.overflows_horizontally(css(part)) }
  card = tab.bounding_box(css(".moon.moon-1"))
  expect tab.bounding_box(css("#lessons")).y >= card.y + card.height
}

test "of two gaps that fit, the line takes the one with the shorter lap" {
  tab = open_sky("/?sky=quartet-14")
  scan_smudge(tab, "14.42")
  try_ratio(tab, "5:2")
  check_prediction(tab, "12.03")
  tab.click("Name this orbit")
  give_up(tab)
  expect lines(tab)
    == ["Missed at 36.10 h. It fits the gap at 12.02 h by 3:1, but that is Aria's 5:2 gap."]
}

test "on a tour, the lines are those of the stop on the screen" {
  set_time_limit(120s)
  tab = open_sky("/?tour=1")
  take_smudge(tab, "9.29", "3:1")
  try_ratio(tab, "2:1")
  tab.click("Name this orbit")
  expect text_of(tab, "#outcome") == "Mizar 1 surveyed" and lines(tab) == [largos]
  fly_on(tab, "Vega 1 with 9 scans")
  expect lines(tab).is_empty() and not has_heading(tab)
  take_smudge(tab, "7.47", "5:2")
  expect text_of(tab, "#outcome") == "Tour lost" and lines(tab) == [rondos]
}

test "with no miss there's no line and no heading" {
  tab = open_sky("/?sky=solo-1")
  take_smudge(tab, "9.29", "2:1")
  expect text_of(tab, "#stars b") == "★ | ★ | ★"
  expect lines(tab).is_empty() and not has_heading(tab)
}

test "a gap that's scanned after the miss counts, even if another tab scans it" {
  set_time_limit(120s)
  (first, second) = (open_sky("/?sky=duet-1"), open_sky("/?sky=duet-1"))
  name_orbit(first, 18.69)
  expect lines(first) == ["Missed at 18.69 h. It fits no gap that you've measured."]
  take_smudge(second, "7.47", "3:1")
  for tab in [first, second] { expect lines(tab) == [rondos] }
}
