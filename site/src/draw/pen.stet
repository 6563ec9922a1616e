// The few shapes that everything is drawn with, and ways to vary them.
import browser
import math { tau }
import random { Rng }
import vectors { vec2 }
import ../rules/yard { Point }
import ./camera { Camera, Pixel }

pub type Pen = CanvasRenderingContext2D

pub fn pen_of(canvas: HTMLCanvasElement) -> Pen {
  canvas.get_context("2d") else panic("every canvas here is 2D")
}

// A canvas that isn't on the page, for something that's painted once and copied often. Saying that
// it will be read keeps it off the GPU, where a restart of the browser's graphics would wipe it.
pub fn sheet(width: F64, height: F64) -> Pen {
  canvas = document.create_element("canvas")
  canvas.width = width
  canvas.height = height
  canvas.get_context("2d", will_read_frequently: true) else panic("every canvas here is 2D")
}

pub fn oval(pen: Pen, center: Pixel, across: F64, down: F64, color: Str, tilt: F64 = 0.0) {
  pen.fill_style = color
  pen.begin_path()
  pen.ellipse(center.x, center.y, across, down, tilt, 0, tau)
  pen.fill()
}

fn trace_path(pen: Pen, points: [Pixel]) {
  pen.begin_path()
  for point in points { pen.line_to(point.x, point.y) }
}

pub fn polygon(pen: Pen, corners: [Pixel], color: Str) {
  pen.fill_style = color
  trace_path(pen, corners)
  pen.fill()
}

pub fn line(pen: Pen, points: [Pixel], width: F64, color: Str) {
  trace_path(pen, points)
  stroke(pen, width, color)
}

// A circle that lies on the ground. Its radius is in meters.
pub fn ring(pen: Pen, camera: Camera, place: Point, radius: F64, width: F64, color: Str) {
  rim = List.filled_by(61, i => camera.project(place + spoke(F64(i) * tau / 60.0) * radius))
  line(pen, rim, width, color)
}

pub fn spoke(angle: F64) -> Pixel { vec2(angle.cos(), angle.sin()) }

pub fn stroke(pen: Pen, width: F64, color: Str) {
  pen.stroke_style = color
  pen.line_width = width
  pen.line_cap = :round
  pen.line_join = :round
  pen.stroke()
}

// A fill that runs evenly through the colors, from `top` down to `bottom`.
pub fn fade(pen: Pen, top: F64, bottom: F64, colors: [Str]) -> CanvasGradient {
  gradient = pen.create_linear_gradient(0, top, 0, bottom)
  for i, color in colors {
    gradient.add_color_stop(F64(i) / F64(colors.size - 1), color)
  }

  gradient
}

pub fn between(edit rng: Rng, low: F64, high: F64) -> F64 { low + (high - low) * rng.float() }

pub fn pick(edit rng: Rng, colors: [Str]) -> Text { colors[rng.below(colors.size)] }
