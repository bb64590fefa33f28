// The top of the chart: a slice of the ring, laid out flat.
import browser
import ../rules/resonance { Place, place_text, ticks_per_hour }
import ../rules/strip { Strip }
import ./canvas { Pen, box, label, outline }
import ./chart_layout { Ruler, badge_row, ratio_row, ring_axis, ring_height, ring_top }
import ./colors
import ./dust
import ./scene { Aim, Exposure, Scene }

pub fn paint(pen: Pen, ruler: Ruler, scene: Scene) {
  (left, right) = (ruler.x_at(0.0), ruler.x_at(1.0))
  pen.fill_style = dust.blurred(pen.create_linear_gradient(left, 0, right, 0), scene)
  pen.fill_rect(left, ring_top, right - left, ring_height)

  sharp = dust.sharp(pen.create_linear_gradient(left, 0, right, 0), scene, right - left)
  for exposure in scene.exposures() {
    pen.fill_style = sharp
    paint_exposure(pen, ruler, exposure)
  }

  if scene.is_untouched() {
    for smudge in scene.smudges { paint_hint(pen, ruler, smudge) }
  }

  paint_axis(pen, ruler, scene.aim?.place)
  Aim { place, is_on_offer } = scene.aim else return
  if is_on_offer { paint_offer(pen, ruler, place) } else { paint_marker(pen, ruler, place) }
  label(pen, "{place_text(place)} h", ruler.x_of_lap(place), ring_axis, colors.beam)
}

fn paint_exposure(pen: Pen, ruler: Ruler, exposure: Exposure) {
  Exposure { strip, gaps, sweep } = exposure
  (left, right) = (ruler.x_of_lap(strip.from), ruler.x_of_lap(strip.to))
  height = ring_height * sweep

  // The overhang frames each gap, which sets it apart from a sliver between two scans.
  pen.fill_rect(left, ring_top - 3.0, right - left, height + 6.0 * sweep)

  gap_width = max(2.5, ruler.width / 180.0)
  for gap in gaps {
    box(pen, ruler.x_of_lap(gap) - gap_width / 2.0, ring_top, gap_width, height, colors.gap)
  }

  if sweep < 1.0 {
    box(pen, left - 3.0, ring_top + height, right - left + 6.0, 2.0, colors.beam)
  }
}

fn paint_hint(pen: Pen, ruler: Ruler, smudge: Place) {
  x = ruler.x_of_lap(smudge)
  label(pen, "▲", x, badge_row, colors.beam, size: 10)
  if ruler.is_roomy() { label(pen, "gap?", x, ratio_row - 2.0, colors.beam) }
}

fn paint_axis(pen: Pen, ruler: Ruler, aim: Place?) {
  for hours in 7..=16 {
    x = ruler.x_of_lap(hours * ticks_per_hour)
    box(pen, x - 0.5, ring_top - 8.0, 1.0, 4.0, colors.faint)
    if aim is some(place) and (ruler.x_of_lap(place) - x).abs() < 44.0 { continue }
    if ruler.is_roomy() or hours % 2 == 0 {
      label(pen, "{hours} h", x, ring_axis, colors.faint, size: 11)
    }
  }
}

fn paint_offer(pen: Pen, ruler: Ruler, aim: Place) {
  strip = Strip.around(aim)
  (left, right) = (ruler.x_of_lap(strip.from), ruler.x_of_lap(strip.to))
  box(pen, left, ring_top, right - left, ring_height, "{colors.beam}30")
  pen.begin_path()
  pen.rect(left, ring_top - 1.0, right - left, ring_height + 2.0)
  outline(pen, colors.beam, width: 1.5)
}

// The dark edge sets it off from bright dust, and the overhang from a gap.
fn paint_marker(pen: Pen, ruler: Ruler, aim: Place) {
  x = ruler.x_of_lap(aim)
  box(pen, x - 2.0, ring_top - 8.0, 4.0, ring_height + 16.0, "{colors.night}90")
  box(pen, x - 1.0, ring_top - 8.0, 2.0, ring_height + 16.0, colors.beam)
}
