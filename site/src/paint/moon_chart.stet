// The bottom of the chart: the track that moons sit on, with threads up to the gaps they'd clear.
import browser
import math { tau }
import ../rules/bench { Bench }
import ../rules/notebook { Finding, Prediction }
import ../rules/resonance { Orbit, Place, Ratio, dust_lap, gaps_of, orbit_text, suspect }
import ../words
import ./canvas { Pen, box, disc, globe, label, outline }
import ./chart_layout {
  Ruler, badge_row, dot_radius, ratio_row, ring_bottom, ring_top, track, track_axis, trial_radius,
}
import ./colors
import ./scene { Scene }

pub fn paint(pen: Pen, ruler: Ruler, scene: Scene) {
  paint_track(pen, ruler, scene.bench.slots.filter_map(slot => slot.orbit()))
  for index, slot in scene.bench.slots {
    orbit = slot.orbit() else continue
    if index == scene.bench.held and slot is :trial(_) {
      paint_predictions(pen, ruler, orbit, scene.notes.predictions(orbit), colors.moons[index])
    } else if scene.is_over {
      paint_rhythms(pen, ruler, orbit, colors.moons[index])
    } else {
      paint_resting_threads(pen, ruler, orbit, colors.moons[index])
    }
  }

  for miss in scene.notes.misses {
    label(pen, "×", ruler.x_of_orbit(miss), track, colors.bad, size: 24)
  }

  if scene.bench.gap is some(gap) { paint_suspects(pen, ruler, gap, scene) }
  paint_moons(pen, ruler, scene.bench)
}

// Where moons crowd together, the one in hand keeps its label, and then the earliest.
fn paint_moons(pen: Pen, ruler: Ruler, bench: Bench) {
  var labeled = List<F64>()
  if bench.held_trial() is some(trial) { labeled.push(ruler.x_of_orbit(trial)) }
  for index, slot in bench.slots {
    orbit = slot.orbit() else continue
    (x, is_held) = (ruler.x_of_orbit(orbit), index == bench.held and slot.is_open())
    if slot.is_open() {
      paint_trial(pen, x, index, is_held)
    } else {
      globe(pen, x, track, 11.0, colors.moons[index])
    }

    if is_held or labeled.all(other => (other - x).abs() >= 36.0) {
      label(pen, orbit_text(orbit), x, track_axis, colors.moons[index])
      labeled.push(x)
    }
  }
}

fn paint_track(pen: Pen, ruler: Ruler, moons: [Orbit]) {
  box(pen, ruler.x_at(0.0), track - 1.0, ruler.x_at(1.0) - ruler.x_at(0.0), 2.0, colors.rule)
  for hours in 18..=38 by 2 {
    x = ruler.x_of_orbit(hours * 100)
    box(pen, x - 0.5, track + 3.0, 1.0, 4.0, colors.faint)
    if moons.any(moon => (ruler.x_of_orbit(moon) - x).abs() < 36.0) { continue }
    if ruler.is_roomy() or hours % 4 == 0 {
      label(pen, "{hours} h", x, track_axis, colors.faint, size: 11)
    }
  }
}

// The gap being studied has a gold bead, and so has each orbit that could have cleared it. One
// that's ruled out has a gray hoop instead.
fn paint_suspects(pen: Pen, ruler: Ruler, gap: Place, scene: Scene) {
  disc(pen, ruler.x_of_lap(gap), ring_top, 6.0, colors.night)
  disc(pen, ruler.x_of_lap(gap), ring_top, 4.0, colors.gold)
  for ratio in Ratio.all {
    orbit = suspect(gap, ratio) else continue
    if scene.bench.held_trial() == some(orbit) { continue }
    (x, is_ruled_out) = (ruler.x_of_orbit(orbit), scene.notes.rules_out(orbit))
    color = if is_ruled_out { colors.faint } else { colors.gold }
    if is_ruled_out {
      paint_hoop(pen, x, track, dot_radius - 0.5, color, 0.0)
    } else {
      disc(pen, x, track, dot_radius, color)
    }

    label(pen, ratio.label(), x, track - 19.0, color, size: 11)
  }
}

fn paint_predictions(pen: Pen, ruler: Ruler, trial: Orbit, predictions: [Prediction], color: Str) {
  for prediction in predictions {
    x = ruler.x_of_lap(prediction.place)
    trace_thread(pen, ruler.x_of_orbit(trial), x, ratio_row + 9.0)
    outline(pen, color, width: 1.5)
    label(pen, prediction.ratio.label(), x, ratio_row, color, size: 11)
    paint_badge(pen, x, prediction.finding, color)

    // A line through a gap would hide it.
    if prediction.finding is :matched(_) | :taken(_) { continue }
    pen.begin_path()
    pen.move_to(x, ring_top)
    pen.line_to(x, ring_bottom + 4.0)
    outline(
      pen,
      if prediction.finding == :solid { "#b3202c" } else { colors.ink },
      width: 1.5,
      dash: 4.0,
    )
  }
}

// At the end, every gap is labeled with the ratio that cleared it.
fn paint_rhythms(pen: Pen, ruler: Ruler, moon: Orbit, color: Str) {
  if not ruler.is_roomy() { return paint_resting_threads(pen, ruler, moon, color) }
  for ratio in Ratio.all {
    gap = Place.of(dust_lap(moon, ratio)) else continue
    x = ruler.x_of_lap(gap)
    trace_thread(pen, ruler.x_of_orbit(moon), x, ratio_row - 4.0)
    outline(pen, color, width: 1.25)

    // The label stands on end, since the next gap may be very close.
    pen.save()
    pen.translate(x, badge_row + 1.0)
    pen.rotate(-tau / 4.0)
    label(pen, ratio.label(), 0.0, 0.0, color, size: 11)
    pen.restore()
  }
}

fn paint_resting_threads(pen: Pen, ruler: Ruler, moon: Orbit, color: Str) {
  for gap in gaps_of(moon) {
    trace_thread(pen, ruler.x_of_orbit(moon), ruler.x_of_lap(gap), ring_bottom + 4.0)
    outline(pen, "{color}60")
    disc(pen, ruler.x_of_lap(gap), ring_bottom + 4.0, 3.0, color)
  }
}

fn trace_thread(pen: Pen, moon_x: F64, gap_x: F64, top: F64) {
  middle = (top + track - 12.0) / 2.0
  pen.begin_path()
  pen.move_to(moon_x, track - 12.0)
  pen.bezier_curve_to(moon_x, middle - 8.0, gap_x, middle + 8.0, gap_x, top)
}

fn paint_badge(pen: Pen, x: F64, finding: Finding, color: Str) {
  match finding {
    :unscanned => {
      paint_hoop(pen, x, badge_row, 7.5, color, 0.0)
      label(pen, "?", x, badge_row + 0.5, color, size: 10)
    }
    :matched(_) => paint_mark(pen, x, colors.good, "M-4 0L-1 3L4 -3")
    :solid | :taken(_) => paint_mark(pen, x, colors.bad, "M-3 -3L3 3M-3 3L3 -3")
  }
}

fn paint_mark(pen: Pen, x: F64, color: Str, path: Str) {
  disc(pen, x, badge_row, 8.0, color)
  pen.save()
  pen.translate(x, badge_row)
  pen.stroke_style = colors.night
  pen.line_width = 2
  pen.stroke(Path2D(path))
  pen.restore()
}

fn paint_trial(pen: Pen, x: F64, index: Size, is_held: Bool) {
  color = colors.moons[index]
  if is_held { disc(pen, x, track, 17.0, "{color}38") }
  paint_hoop(pen, x, track, trial_radius, color, tau * trial_radius / 20.0)
  label(pen, words.letter(index), x, track + 0.5, color)
}

fn paint_hoop(pen: Pen, x: F64, y: F64, radius: F64, color: Str, dash: F64) {
  disc(pen, x, y, radius, colors.night)
  outline(pen, color, width: 1.5, dash: dash)
}
