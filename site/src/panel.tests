import test_tabs { css }
import ./helpers {
  check_prediction, dot_at, open_sky, press_ring, press_track, scan_smudge, struck_tiles, text_of,
  try_ratio,
}
import ./rules/dealer { SkyId }
import ./rules/helpers as games { random_game }
import ./rules/notebook { Notebook }
import ./rules/record { Record }
import ./rules/resonance { Orbit, Ratio, orbit_text, suspect, suspects }
import ./storage_helpers { open_with_games }

with test_tabs

test "a gap offers a moon for each ratio that puts one in range" {
  tab = open_sky()
  press_ring(tab, 11.3)
  expect text_of(tab, "#suspects button")
    == "3:1 33.93 h | 5:2 28.28 h | 2:1 22.62 h | 5:3 18.85 h | 3:2 no orbit"
  expect text_of(tab, "#suspects button:disabled") == "3:2 no orbit"
}

test "a wrong trial moon is ruled out by solid ring" {
  tab = open_sky()
  press_ring(tab, 11.3)
  try_ratio(tab, "5:2")
  expect text_of(tab, "#predictions button") == "3:1 9.43 Scan | 5:2 11.31 gap | 2:1 14.14 Scan"
  expect text_of(tab, ".moon > .ghost") == "A 28.28 h 1 of 3 gaps seen"
  check_prediction(tab, "14.14")
  expect text_of(tab, "#predictions button") == "3:1 9.43 Scan | 5:2 11.31 gap | 2:1 14.14 no gap"
  expect text_of(tab, ".moon > .ghost") == "A 28.28 h Ruled out"
}

test "the right trial moon predicts more gaps, and a double click checks one just once" {
  tab = open_sky()
  press_ring(tab, 11.3)
  try_ratio(tab, "2:1")
  tab.double_click(css("#predictions button", showing: "7.54"))
  expect text_of(tab, ".moon > .ghost") == "A 22.62 h 2 of 5 gaps seen"
  expect text_of(tab, "#gaps button") == "7.54 | 11.31"
  expect text_of(tab, "#scans-left") == "5 scans left"
  expect tab.is_visible("2 used · par 4")
  expect tab.count(css(".pips i")) == 7 and tab.count(css(".pips .spent")) == 2
}

test "a gap is studied by pressing it on the chart, or in the list" {
  tab = open_sky()
  for hours in [11.3, 7.5, 11.35] { press_ring(tab, hours) }
  expect text_of(tab, "#question") == "Which rhythm cleared 11.31 h? Try moon A at:"
  tab.click("Study the gap at 7.54 h")
  expect text_of(tab, "#suspects button:enabled") == "3:1 22.62 h | 5:2 18.85 h"
}

test "a suspect that's ruled out looks it before it's been tried, and says why when it's pressed" {
  presses_tile = each(true, false)
  tab = open_sky()
  for hours in ["12.45", "11.30"] { scan_smudge(tab, hours) }
  expect [18.85, 22.62, 28.28, 33.93].map(hours => dot_at(tab, hours))
    == ["hollow gray", "gold", "gold", "gold"]
  expect struck_tiles(tab) == ["5:3 18.85 h ruled out"]
  if presses_tile { try_ratio(tab, "5:3") } else { press_track(tab, 18.85) }
  expect text_of(tab, "#advice").contains("a gap at 12.57 h, but the ring is solid")
  expect struck_tiles(tab) == ["5:3 18.85 h ruled out"]
}

type Cause = solid_ring | named_moons_gap | miss

fn is_out_for(cause: Cause, orbit: Orbit, notes: Notebook) -> Bool {
  match cause {
    :solid_ring => notes.predictions(orbit).any(it => it.finding == :solid)
    :named_moons_gap => notes.predictions(orbit).any(it => it.finding is :taken(_))
    :miss => notes.has_missed(orbit)
  }
}

// A moment of a random game at which one of the suspects on show is out for just this cause.
// Its trial moons are left out, since they could cover a dot.
fn moment_with(cause: Cause, sky: SkyId) -> Record {
  for seed in 0..1000 {
    for play in random_game(sky, u32(seed)) {
      gap = play.bench.gap else continue
      for orbit in suspects(gap) {
        if Cause.all.filter(it => is_out_for(it, orbit, play.survey.notes)) == [cause] {
          return Record { ..play.record(), trials: [] }
        }
      }
    }
  }

  panic("no random game had such a suspect")
}

test "whatever rules a suspect out, its tile and its dot agree with its card" {
  set_time_limit(120s)
  record = moment_with(each(Cause.all), SkyId { level: :quartet, number: 14 })
  tab = open_with_games([record])
  gap = record.gap else panic("a gap is being studied")
  offers = Ratio.all.filter_map(ratio => (ratio, try suspect(gap, ratio)))
  dots = offers.map(((_, orbit)) => dot_at(tab, F64(orbit) / 100.0))
  struck = struck_tiles(tab)
  for index, (ratio, orbit) in offers {
    try_ratio(tab, ratio.label())
    is_out = text_of(tab, ".held small") == "Ruled out"
    expect struck.has("{ratio.label()} {orbit_text(orbit)} h ruled out") == is_out
    expect dots[index] == if is_out { "hollow gray" } else { "gold" }
    expect struck_tiles(tab) == struck and not struck.is_empty()
  }
}
