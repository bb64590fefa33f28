// A canvas that stays sharp at any size, and a few strokes that the pictures share.
import browser
import math { tau }
import ./colors
import ./scene { Scene }

pub type Pen = CanvasRenderingContext2D

// A canvas's size, in the page's pixels.
pub data Frame { width: F64 = 0.0, height: F64 = 0.0 }

// It's painted again whenever the scene or its size changes.
pub view Canvas(scene: Scene, on.paint: (Pen, Frame), ...canvas) {
  var frame = Frame {}
  var surface: HTMLCanvasElement? = none

  fn watch(canvas: HTMLCanvasElement) {
    @surface = canvas
    ResizeObserver(_ => @frame = measure(canvas)).observe(canvas)
  }

  task repaint {
    restart on scene, @frame

    canvas = @surface else return
    if fresh_pen(canvas, @frame) is some(pen) { on.paint((pen, @frame)) }
  }

  <canvas on.mount={watch(element)} ...></canvas>
}

pub fn measure(canvas: HTMLCanvasElement) -> Frame {
  Frame { width: F64(canvas.client_width), height: F64(canvas.client_height) }
}

// Wipes the canvas, and gives a pen that counts in the page's pixels.
pub fn fresh_pen(canvas: HTMLCanvasElement, frame: Frame) -> Pen? {
  if frame.width == 0.0 or frame.height == 0.0 { return none }
  density = window.device_pixel_ratio
  width = (frame.width * density).round().to_int_clamped(1, 16_000)
  height = (frame.height * density).round().to_int_clamped(1, 16_000)
  if canvas.width != width { canvas.width = width }
  if canvas.height != height { canvas.height = height }

  pen = try canvas.get_context("2d")
  pen.set_transform(density, 0, 0, density, 0, 0)
  pen.clear_rect(0, 0, frame.width, frame.height)
  pen
}

pub fn disc(pen: Pen, x: F64, y: F64, radius: F64, color: Str) {
  pen.fill_style = color
  pen.begin_path()
  pen.arc(x, y, radius, 0, tau)
  pen.fill()
}

// A ball that's lit from the left, as the planet is.
pub fn globe(pen: Pen, x: F64, y: F64, radius: F64, color: Str) {
  (sun_x, sun_y) = (x - 0.45 * radius, y - 0.3 * radius)
  shading = pen.create_radial_gradient(sun_x, sun_y, 0, sun_x, sun_y, 1.6 * radius)
  shading.add_color_stop(0, "#ffffffc0")
  shading.add_color_stop(0.4, color)
  shading.add_color_stop(1, "{colors.night}e0")
  disc(pen, x, y, radius, color)
  pen.fill_style = shading
  pen.fill()
}

pub fn box(pen: Pen, left: F64, top: F64, width: F64, height: F64, color: Str) {
  pen.fill_style = color
  pen.fill_rect(left, top, width, height)
}

// Strokes the pen's path. `dash` is the length of its dashes, if it has any.
pub fn outline(pen: Pen, color: Str, width: F64 = 1.0, dash: F64 = 0.0) {
  pen.stroke_style = color
  pen.line_width = width
  if dash > 0.0 { pen.set_line_dash([dash, dash]) }
  pen.stroke()
  pen.set_line_dash(List<F64>())
}

// Writes text that's centered on a point, with a dark edge so that lines can pass behind it.
pub fn label(pen: Pen, text: Str, x: F64, y: F64, color: Str, size: Int = 12) {
  pen.font = "500 {size}px system-ui, sans-serif"
  pen.text_align = :center
  pen.text_baseline = :middle
  pen.line_join = :round
  pen.line_width = 4
  pen.stroke_style = colors.night
  pen.stroke_text(text, x, y)
  pen.fill_style = color
  pen.fill_text(text, x, y)
}
