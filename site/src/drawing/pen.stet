// Simple shapes on a canvas, measured in meters.
import browser
import math { tau }
import ../rules/vector { Vector }
import ../rules/world { World }
import ./camera { Camera }
import ./layout { Ruler }

// Colors that mean something. style.css uses the same ones.
pub const safe = "#5ff0c8"
pub const danger = "#ff6b5a"
pub const picked = "#c77dff"
pub const work = "#ffc94d"
pub const suit = "#ff8a3d"
pub const chalk = "#eef3ff"
pub const night = "#04060e"

// One of those colors, made see-through.
pub fn faded(color: Str, opacity: F64) -> Text {
  rgb = color[1..].parse_digits(16) else panic("the color isn't in hex")
  "rgb({rgb >> 16} {(rgb >> 8) & 255} {rgb & 255} / {opacity})"
}

expect faded(night, 0.55) == "rgb(4 6 14 / 0.55)" and faded(safe, 0.25) == "rgb(95 240 200 / 0.25)"

const label_outline = faded(night, 0.7)
const label_font = "600 11px system-ui, sans-serif"

// `pixel` is the size of a CSS pixel, and `sight` is the size of the canvas. Nothing further than
// `horizon` from the hub can show.
pub data Pen { context: CanvasRenderingContext2D, pixel: F64, sight: Vector, horizon: F64 }

// Matches the canvas to its size on the screen, and puts the hub in its middle.
pub fn Pen.fitted_to(canvas: HTMLCanvasElement) -> Pen? {
  context = try canvas.get_context("2d")
  view = Camera { width: F64(canvas.client_width), height: F64(canvas.client_height) }
  sharpness = min(window.device_pixel_ratio, 2.0)
  width = (view.width * sharpness).to_int_clamped(1, 16_384)
  height = (view.height * sharpness).to_int_clamped(1, 16_384)
  if canvas.width != width or canvas.height != height {
    canvas.width = width
    canvas.height = height
  }

  scale = view.pixels_per_meter() * sharpness
  context.set_transform(scale, 0, 0, scale, F64(width) / 2.0, F64(height) / 2.0)
  context.line_cap = :round
  context.line_join = :round
  sight = view.sight()
  Pen { context, pixel: 1.0 / view.pixels_per_meter(), sight, horizon: sight.length() / 2.0 }
}

// Draws with the origin moved and turned. Any settings that `draw` changes are put back afterward.
pub fn Pen.placed(self, origin: Vector, angle: F64, draw: fn()) {
  @context.save()
  @context.translate(origin.x, origin.y)
  @context.rotate(angle)
  draw()
  @context.restore()
}

// Draws in the frame that a world's positions are in.
pub fn Pen.in_suns_frame(self, world: World, draw: fn()) {
  @placed(Vector {}, -world.angle(), draw)
}

pub fn Pen.dashed(self, draw: fn()) {
  @context.save()
  @context.set_line_dash([0.5, 0.7])
  draw()
  @context.restore()
}

pub fn Pen.fill(self, color: Str) {
  @context.fill_style = color
  @context.fill()
}

pub fn Pen.stroke(self, color: Str, width: F64) {
  @context.stroke_style = color
  @context.line_width = width
  @context.stroke()
}

pub fn Pen.disc(self, center: Vector, radius: F64, color: Str) {
  @context.begin_path()
  @context.arc(center.x, center.y, radius, 0, tau)
  @fill(color)
}

pub fn Pen.ring(
  self,
  center: Vector,
  radius: F64,
  color: Str,
  width: F64,
  from: F64 = 0.0,
  to: F64 = tau,
) {
  @context.begin_path()
  @context.arc(center.x, center.y, radius, from, to)
  @stroke(color, width)
}

pub fn Pen.line(self, points: [Vector], color: Str, width: F64) {
  @context.begin_path()
  for point in points { @context.line_to(point.x, point.y) }
  @stroke(color, width)
}

// A soft light. `rgb` is its three channels, as in "255 200 90".
pub fn Pen.glow(self, center: Vector, radius: F64, rgb: Str, strength: F64) {
  light = @context.create_radial_gradient(center.x, center.y, 0, center.x, center.y, radius)
  light.add_color_stop(0, "rgb({rgb} / {strength})")
  light.add_color_stop(0.35, "rgb({rgb} / {strength * 0.35})")
  light.add_color_stop(1, "rgb({rgb} / 0)")
  @context.fill_style = light
  @context.fill_rect(center.x - radius, center.y - radius, 2.0 * radius, 2.0 * radius)
}

// Words stay large enough to read, however small the canvas is.
fn Pen.label_scale(self) -> F64 { max(0.115, @pixel * 0.9) }

pub Pen is Ruler {
  fn canvas_size(self) -> Vector { @sight }

  fn size_of(self, words: Str) -> Vector {
    @context.font = label_font
    Vector(@context.measure_text(words).width + 3.0, 14.0) * @label_scale()
  }
}

pub fn Pen.label(self, words: Str, center: Vector, color: Str) {
  scale = @label_scale()
  @placed(center, 0.0, () => {
    @context.scale(scale, scale)
    @context.font = label_font
    @context.text_align = :center
    @context.text_baseline = :middle
    @context.stroke_style = label_outline
    @context.line_width = 3
    @context.stroke_text(words, 0, 0)
    @context.fill_style = color
    @context.fill_text(words, 0, 0)
  })
}
