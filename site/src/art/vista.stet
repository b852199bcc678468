// Draws the horizon as the selected seeker sees it. A sight line is an upright track on the ground,
// and its spots are pebbles along that.
import browser
import ../motion { Motion }
import ../names
import ../panorama { Column, Panorama }
import ../scene { Scene }
import ../sight { Spot }
import ./brush { Pen, Point, disc, line, oval, paper, point, slab }
import ./figures { Pose }
import ./scenery { Frame }

// On a wide screen the lines keep to the middle, above the plain.
const widest_view = 1040.0

// Everyone is the same height, so every child's eyes are level with the horizon.
const eye_level = 0.69

fn view_of(scene: Scene, frame: Frame) -> Panorama {
  tallest = (frame.height - frame.horizon - 28.0) / eye_level
  panorama.lay_out(scene, min(frame.width, widest_view), tallest)
}

fn left_edge(frame: Frame) -> F64 { max(frame.width - widest_view, 0.0) / 2.0 }

// The nearest spot of the sight line that's drawn closest to `x`.
pub fn spot_near(scene: Scene, frame: Frame, x: F64) -> Spot? {
  view_of(scene, frame).column_near(x - left_edge(frame))?.ray.spots.first()
}

pub fn paint(canvas: HTMLCanvasElement, scene: Scene, now: Motion) {
  // Children and figures are only drawn by draw_sightings, and from the watcher's own rays.
  claim never uses brush.label except [draw_sightings]
  claim never uses figures.draw_hider except [draw_sightings]
  claim brush.pen_for returned none or draw_sightings.calls.size == 1
  claim before draw_sightings(_, shown, view, _) { identical(shown, scene) and view.shows(scene) }

  pen = brush.pen_for(canvas) else return
  frame = Frame(F64(canvas.client_width), F64(canvas.client_height))
  scenery.draw(pen, frame, scene.watcher, motion.eased(now.sunset))

  // The view swings into place as the sight lines fan out.
  view = view_of(scene, frame)
  pen.translate(left_edge(frame) + 90.0 * (1.0 - motion.eased(now.fan)), frame.horizon)
  for column in view.columns {
    draw_track(pen, scene, view, column, frame.height - frame.horizon)
  }

  draw_sightings(pen, scene, view, now)
}

// The children who are seen are counted off from the left.
fn draw_sightings(pen: Pen, scene: Scene, view: Panorama, now: Motion) {
  spec occupied = view.columns.filter(column => not column.ray.children.is_empty())
  claim before draw_sighting(_, _, _, column, number, _) {
    number == draw_sighting.calls.size + 1 and identical(column, occupied[number - 1])
  }

  claim draw_sighting.calls.size == occupied.size
  claim never uses brush.label except [draw_sighting]
  claim never uses figures.draw_hider except [draw_sighting]

  for index, column in view.columns.filter(column => not column.ray.children.is_empty()) {
    draw_sighting(pen, scene, view, column, index + 1, now)
  }
}

fn feet_of(view: Panorama, column: Column, spot: Spot) -> Point {
  point(column.x, eye_level * view.height_at(spot))
}

fn draw_track(pen: Pen, scene: Scene, view: Panorama, column: Column, length: F64) {
  (far, near) = (point(column.x, 5.0), point(column.x, length - 12.0))
  blanks = scene.marks.blanks(column.ray.spots)
  if scene.is_pointed_at(column.ray) { line(pen, far, near, 10.0, "rgb(255 255 255 / 0.7)") }
  if scene.is_solved or (blanks.is_empty() and column.ray.children.is_empty()) { return }
  pen.global_alpha = 0.3
  line(pen, far, near, 1.0, names.seeker(scene.watcher).color)
  pen.global_alpha = 1.0
  for spot in blanks {
    feet = feet_of(view, column, spot)
    radius = 0.065 * view.height_at(spot)
    oval(pen, feet.x, feet.y, 1.5 * radius, 0.9 * radius, paper)
    oval(pen, feet.x, feet.y, 0.9 * radius, 0.5 * radius, "#75853f")
  }
}

// Only the child at the front is drawn. The seeker's count is over their head, and a tag at their
// feet says how many are behind them.
fn draw_sighting(pen: Pen, scene: Scene, view: Panorama, column: Column, number: Int, now: Motion) {
  spec hidden = column.ray.hidden_count()
  claim before figures.draw_hider(_, spot, _, _, _, _) { column.ray.children.first() == spot }
  claim before brush.label(_, text, _, _, _, _) {
    text == match brush.label.calls.size {
      0 => "{number}"
      1 => names.spot(column.ray.children[0])
      else => "+{hidden}"
    }
  }

  claim figures.draw_hider.calls.size == 1
    and brush.label.calls.size == if hidden > 0 { 3 } else { 2 }

  // The labels are straight above or below their own child.
  claim before figures.draw_hider(_, _, ground, _, _, _) { identical(ground.x, column.x) }
  claim before brush.label(_, _, x, _, _, _) { identical(x, column.x) }

  front = column.ray.children[0]
  (feet, height) = (feet_of(view, column, front), view.height_at(front))
  pose: Pose = if scene.is_solved { :cheering } else { :standing }
  figures.draw_hider(pen, front, feet, height, pose, now)

  size = (view.tallest * 0.14).clamp(9.0, 14.0)
  over_head = feet.y - (1.05 + now.hop_of(front)) * height - size
  disc(pen, feet.x, over_head, 0.75 * size, names.seeker(scene.watcher).color)
  brush.label(
    pen,
    "{number}",
    feet.x,
    over_head,
    if number < 10 { size } else { 0.8 * size },
    "white",
  )
  behind = column.ray.hidden_count()
  if behind > 0 {
    slab(pen, feet.x, feet.y + size, 2.2 * size, 1.35 * size, size, brush.shade)
    brush.label(pen, "+{behind}", feet.x, feet.y + size, 0.9 * size, "white")
  }
}
