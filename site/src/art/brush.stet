// A few shapes that all the pictures use.
import browser
import math { tau }

pub type Pen = CanvasRenderingContext2D

pub data Point { x: F64, y: F64 }
pub Point is vector

pub fn Point.dot(self, other: Point) -> F64 { @x * other.x + @y * other.y }

pub fn Point.length(self) -> F64 { @x.hypot(@y) }

pub const ink = "#33291f"
pub const paper = "#fffaf0"
pub const shade = "#2c3a52"
pub const blue = "#1560b0"

// This is --trial in style.css.
pub const violet = "#5a2a82"

pub fn oval(pen: Pen, x: F64, y: F64, half_width: F64, half_height: F64, color: Str) {
  pen.fill_style = color
  pen.begin_path()
  pen.ellipse(x, y, half_width, half_height, 0, 0, tau)
  pen.fill()
}

pub fn disc(pen: Pen, x: F64, y: F64, radius: F64, color: Str) {
  oval(pen, x, y, radius, radius, color)
}

// A rectangle with round corners, about its center.
pub fn slab(pen: Pen, x: F64, y: F64, width: F64, height: F64, radius: F64, color: Str) {
  pen.fill_style = color
  pen.begin_path()
  pen.round_rect(x - width / 2.0, y - height / 2.0, width, height, radius)
  pen.fill()
}

// An oval or a slab that's kept as a value, so that it can be both painted and pointed at.
pub type Shape =
  | oval(x: F64, y: F64, half_width: F64, half_height: F64)
  | slab(x: F64, y: F64, width: F64, height: F64, radius: F64)

pub fn fill(pen: Pen, shape: Shape, color: Str) {
  match shape {
    :oval(x, y, half_width, half_height) => oval(pen, x, y, half_width, half_height, color)
    :slab(x, y, width, height, radius) => slab(pen, x, y, width, height, radius, color)
  }
}

// Whether `fill` would paint this point.
pub fn Shape.covers(self, place: Point) -> Bool {
  match self {
    :oval(x, y, half_width, half_height) =>
      ((place.x - x) / half_width).hypot((place.y - y) / half_height) <= 1.0
    :slab(x, y, width, height, radius) => {
      across = max((place.x - x).abs() - (width / 2.0 - radius), 0.0)
      down = max((place.y - y).abs() - (height / 2.0 - radius), 0.0)
      across.hypot(down) <= radius
    }
  }
}

pub fn line(pen: Pen, from: Point, to: Point, width: F64, color: Str) {
  pen.begin_path()
  pen.move_to(from.x, from.y)
  pen.line_to(to.x, to.y)
  stroke(pen, width, color)
}

pub fn stroke(pen: Pen, width: F64, color: Str) {
  pen.line_width = width
  pen.line_cap = :round
  pen.stroke_style = color
  pen.stroke()
}

// Shows the pen's path as something imagined. It's pale and dashed, as well as blue.
pub fn sketch(pen: Pen, width: F64) {
  pen.fill_style = "rgb(205 232 253 / 0.8)"
  pen.fill()
  pen.set_line_dash([1.3 * width, 2.3 * width])
  stroke(pen, width, blue)
  pen.set_line_dash([])
}

// Shows the pen's path as part of a trial. It's white, with an unbroken edge.
pub fn cut_out(pen: Pen, width: F64) {
  pen.fill_style = "white"
  pen.fill()
  stroke(pen, width, violet)
}

pub fn label(pen: Pen, text: Str, x: F64, y: F64, size: F64, color: Str) {
  pen.font = "700 {size}px ui-rounded, system-ui, sans-serif"
  pen.text_align = :center
  pen.text_baseline = :alphabetic
  pen.fill_style = color
  pen.fill_text(text, x, y + 0.36 * size)
}

pub fn point(x: F64, y: F64) -> Point { Point { x, y } }

// Gives the canvas a pixel for each of the screen's, and returns a pen that measures in CSS pixels.
pub fn pen_for(canvas: HTMLCanvasElement) -> Pen? {
  density = window.device_pixel_ratio
  width = (F64(canvas.client_width) * density).round().to_int_clamped(1, 8192)
  height = (F64(canvas.client_height) * density).round().to_int_clamped(1, 8192)
  if canvas.width != width { canvas.width = width }
  if canvas.height != height { canvas.height = height }
  pen = try canvas.get_context("2d")
  pen.set_transform(density, 0, 0, density, 0, 0)
  pen
}
