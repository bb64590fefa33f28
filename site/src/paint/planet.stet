// The scenery: stars, and a banded planet that's lit from the left.
import browser
import math { pi, tau }
import random
import ../rules/dealer { SkyId }
import ./canvas { Frame, Pen, disc, outline }
import ./dust { ripple }
import ./sky_layout { Camera, roll, tilt }

// These are the Solo planets', and Saturn's is first.
const hues = [38, 205, 14, 168, 235, 4, 188, 26]

// Each level turns the color wheel by a quarter, so a tour's four planets are as unlike as can be.
pub fn hue_of(sky: SkyId) -> Int { (hues[sky.number % hues.size] + 90 * Int(sky.level)) % 360 }

pub fn paint_stars(pen: Pen, frame: Frame, seed: Int) {
  var rng = random.new(seed)
  for _ in 0..(frame.width * frame.height / 1800.0).to_int_clamped(0, 600) {
    (x, y, brightness) =
      (rng.float() * frame.width, rng.float() * frame.height, rng.float().powi(4))
    disc(
      pen,
      x,
      y,
      0.5 + 0.8 * brightness,
      "rgb(215 225 255 / {(0.25 + 0.7 * brightness).to_fixed(2)})",
    )
  }
}

pub fn paint(pen: Pen, camera: Camera, hue: Int, seed: Int) {
  radius = camera.planet_radius()
  pen.save()
  pen.translate(camera.x, camera.y)
  pen.rotate(roll)
  paint_glow(pen, radius, hue)
  pen.begin_path()
  pen.arc(0, 0, radius, 0, tau)
  pen.clip()
  paint_bands(pen, radius, hue, seed)
  paint_night_side(pen, radius)
  pen.restore()

  // The clip leaves a bright fringe of the bands, which this covers.
  pen.begin_path()
  pen.arc(camera.x, camera.y, radius, 0, tau)
  outline(pen, "rgb(20 20 28 / 0.85)", width: 1.5)
}

fn paint_glow(pen: Pen, radius: F64, hue: Int) {
  glow = pen.create_radial_gradient(-0.2 * radius, 0, 0.6 * radius, -0.1 * radius, 0, 1.6 * radius)
  glow.add_color_stop(0, "hsl({hue} 70% 60% / 0.22)")
  glow.add_color_stop(1, "hsl({hue} 70% 60% / 0)")
  pen.fill_style = glow
  pen.fill_rect(-2.0 * radius, -2.0 * radius, 4.0 * radius, 4.0 * radius)
}

// Each band is a line of latitude. Those further north cover the far side of those before them.
fn paint_bands(pen: Pen, radius: F64, hue: Int, seed: Int) {
  disc(pen, 0.0, 0.0, radius, "hsl({hue} 42% 58%)")
  for band in -50..=60 {
    latitude = F64(band) / 60.0 * pi / 2.0
    width = max(radius * latitude.cos(), 0.0)
    height = radius * latitude.sin() * (1.0 - tilt * tilt).sqrt()
    light = 68.0 + 11.0 * ripple(latitude, 9.0, seed) - 7.0 * latitude.abs()
    shade = F64(hue) + 6.0 * ripple(latitude, 4.0, seed + 1)
    pen.begin_path()
    pen.ellipse(0, -height, width, width * tilt, 0, 0, tau)
    outline(pen, "hsl({shade.to_fixed(0)} 40% {light.to_fixed(1)}%)", width: radius / 22.0)
  }
}

fn paint_night_side(pen: Pen, radius: F64) {
  (sun_x, sun_y) = (-0.55 * radius, -0.25 * radius)
  shade = pen.create_radial_gradient(sun_x, sun_y, 0, sun_x, sun_y, 1.55 * radius)
  shade.add_color_stop(0.2, "rgb(4 6 16 / 0)")
  shade.add_color_stop(0.6, "rgb(4 6 16 / 0.35)")
  shade.add_color_stop(0.95, "rgb(4 6 16 / 0.94)")
  pen.fill_style = shade
  pen.fill_rect(-radius, -radius, 2.0 * radius, 2.0 * radius)
}
