// The few shapes that everything in the picture is made of.
import browser
import math { tau }

pub type Point = (F64, F64)

pub data Pen { context: CanvasRenderingContext2D }

pub fn Pen.fill(self, color: Str) {
  @context.fill_style = color
  @context.fill()
}

pub fn Pen.stroke(self, width: F64, color: Str) {
  @context.line_width = width
  @context.line_cap = :round
  @context.line_join = :round
  @context.stroke_style = color
  @context.stroke()
}

pub fn Pen.oval(self, x: F64, y: F64, across: F64, down: F64, color: Str) {
  @context.begin_path()
  @context.ellipse(x, y, across.abs(), down.abs(), 0, 0, tau)
  @fill(color)
}

pub fn Pen.disc(self, x: F64, y: F64, radius: F64, color: Str) {
  @oval(x, y, radius, radius, color)
}

pub fn Pen.box(self, x: F64, y: F64, width: F64, height: F64, color: Str, rounding: F64 = 0.0) {
  @context.begin_path()
  @context.round_rect(x, y, width, height, rounding)
  @fill(color)
}

fn Pen.trace(self, points: [Point]) {
  @context.begin_path()
  for (x, y) in points { @context.line_to(x, y) }
}

pub fn Pen.shape(self, points: [Point], color: Str) {
  @trace(points)
  @fill(color)
}

pub fn Pen.line(self, points: [Point], width: F64, color: Str) {
  @trace(points)
  @stroke(width, color)
}

pub fn Pen.curve(self, from: Point, bend: Point, to: Point, width: F64, color: Str) {
  @context.begin_path()
  @context.move_to(from.0, from.1)
  @context.quadratic_curve_to(bend.0, bend.1, to.0, to.1)
  @stroke(width, color)
}

// Fills a shape whose corners are all rounded off.
pub fn Pen.blob(self, points: [Point], color: Str) {
  @context.begin_path()
  for i, (x, y) in points {
    (last_x, last_y) = points[(i + points.size - 1) % points.size]
    (next_x, next_y) = points[(i + 1) % points.size]
    @context.line_to((last_x + x) / 2, (last_y + y) / 2)
    @context.quadratic_curve_to(x, y, (x + next_x) / 2, (y + next_y) / 2)
  }

  @fill(color)
}

// A pool of light. Its color is given as red, green and blue, as in "255 220 120".
pub fn Pen.glow(self, x: F64, y: F64, radius: F64, rgb: Str, strength: F64) {
  light = @context.create_radial_gradient(x, y, 0, x, y, radius)
  light.add_color_stop(0, "rgb({rgb} / {strength.to_fixed(3)})")
  light.add_color_stop(1, "rgb({rgb} / 0)")
  @context.fill_style = light
  @context.fill_rect(x - radius, y - radius, 2 * radius, 2 * radius)
}

// Draws something around an origin of its own. A negative `facing` mirrors it.
pub fn Pen.at(
  self,
  x: F64,
  y: F64,
  draw: fn(),
  size: F64 = 1.0,
  turn: F64 = 0.0,
  facing: F64 = 1.0,
) {
  @context.save()
  @context.translate(x, y)
  @context.scale(size * facing, size)
  @context.rotate(turn)
  draw()
  @context.restore()
}

pub fn Pen.faded(self, opacity: F64, draw: fn()) {
  if opacity < 0.01 { return }
  @context.save()
  @context.global_alpha = @context.global_alpha * min(opacity, 1.0)
  draw()
  @context.restore()
}

pub fn blend(from: F64, to: F64, amount: F64) -> F64 { from + (to - from) * amount }

// A number from 0 to 1 that looks random, and is always the same for the same seed.
pub fn scatter(seed: Int) -> F64 { ((F64(seed) * 12.9898).sin() * 43758.5453).floor_mod(1.0) }
