// The sky and the bare ground behind the horizon's children.
import browser
import random
import ./brush { Pen, disc }

pub data Frame { width: F64, height: F64, horizon: F64 }

// A short frame has more sky, since the caption and the labels take as much room as ever.
pub fn Frame.new(width: F64, height: F64) -> Frame {
  Frame { width, height, horizon: max(0.6 * height, 0.35 * height + 50.0).round() }
}

// The ground ends in the page's own color, which is --grass in style.css.
const grass = "#b9cd74"

// The sun goes down as `sunset` goes from 0 to 1.
pub fn draw(pen: Pen, frame: Frame, seeker: Int, sunset: F64) {
  fill_band(pen, frame, 0.0, frame.horizon, "#8cc8ea", "#fbf3d9")
  pen.global_alpha = sunset
  fill_band(pen, frame, 0.0, frame.horizon, "#c79ad0", "#ffb15e")
  pen.global_alpha = 1.0
  draw_sun(pen, 0.72 * frame.width, (0.5 + 0.45 * sunset) * frame.horizon, 1.0 + 0.6 * sunset)
  draw_clouds(pen, frame, seeker)
  fill_band(pen, frame, frame.horizon, frame.height, "#e3df9c", grass)
  pen.global_alpha = sunset
  fill_band(pen, frame, frame.horizon, frame.height, "#e0a853", grass)
  pen.global_alpha = 1.0
}

fn fill_band(pen: Pen, frame: Frame, top: F64, bottom: F64, above: Str, below: Str) {
  wash = pen.create_linear_gradient(0, top, 0, bottom)
  wash.add_color_stop(0, above)
  wash.add_color_stop(1, below)
  pen.fill_style = wash
  pen.fill_rect(0, top, frame.width + 1.0, bottom - top + 1.0)
}

fn draw_sun(pen: Pen, x: F64, y: F64, size: F64) {
  for radius in [48.0, 34.0] { disc(pen, x, y, size * radius, "rgb(255 246 200 / 0.28)") }
  disc(pen, x, y, size * 21.0, "#fff6c8")
}

// Each seeker has different clouds, so that the view is plainly from somewhere else.
fn draw_clouds(pen: Pen, frame: Frame, seeker: Int) {
  var rng = random.new(seeker), x = 0.0
  pen.global_alpha = 0.6
  while x < frame.width {
    // The lower a cloud is, the further off it is, and so the smaller.
    lowness = rng.float()
    draw_cloud(
      pen,
      x + 120.0 * rng.float(),
      frame.horizon * (0.4 + 0.42 * lowness),
      17.0 - 10.0 * lowness,
    )
    x += 190.0
  }

  pen.global_alpha = 1.0
}

// The puffs are filled as one shape, so that they don't show through each other.
fn draw_cloud(pen: Pen, x: F64, y: F64, size: F64) {
  pen.begin_path()
  pen.round_rect(x - 3.2 * size, y - size, 6.4 * size, size, size / 2.0)
  pen.round_rect(x - 2.2 * size, y - 1.7 * size, 2.4 * size, 1.7 * size, size)
  pen.round_rect(x - 0.8 * size, y - 2.2 * size, 2.6 * size, 2.2 * size, 1.2 * size)
  pen.fill_style = "white"
  pen.fill()
}
