// Draws the horizon as the selected seeker sees it. A sight line is an upright track on the ground,
// and its spots are pebbles along that.
import browser
import ../motion { Motion }
import ../names
import ../panorama { Column, Panorama }
import ../scene { Scene }
import ../sight { Spot }
import ./brush { Pen, Point, line, oval, paper, point, slab }
import ./figures { Pose }
import ./scenery { Frame }

// On a wide screen the lines keep to the middle, above the plain.
const widest_view = 1040.0

// Everyone is the same height, so every child's eyes are level with the horizon.
const eye_level = 0.69

fn view_of(scene: Scene, frame: Frame) -> Panorama {
  room_for_tag = min(28.0, 0.135 * frame.height)
  tallest = (frame.height - frame.horizon - room_for_tag) / eye_level
  panorama.lay_out(scene, min(frame.width, widest_view), tallest)
}

fn left_edge(frame: Frame) -> F64 { max(frame.width - widest_view, 0.0) / 2.0 }

// The nearest spot of the sight line that's drawn closest to `x`.
pub fn spot_near(scene: Scene, frame: Frame, x: F64) -> Spot? {
  view_of(scene, frame).column_near(x - left_edge(frame))?.ray.spots.first()
}

// The sight line of the spot that's pointed at, and how far it's drawn from the frame's left.
pub fn pointed_track(scene: Scene, frame: Frame) -> Column? {
  spot = try scene.pointed
  found = try view_of(scene, frame).columns.first_where(column => column.ray.spots.has(spot))
  Column { ray: found.ray, x: left_edge(frame) + found.x }
}

pub fn paint(canvas: HTMLCanvasElement, scene: Scene, now: Motion) {
  // Children and figures are only drawn by draw_sightings, and from the watcher's own rays.
  claim never uses brush.label except [draw_sightings]
  claim never uses figures.draw_hider except [draw_sightings]
  claim brush.pen_for returned none or draw_sightings.calls.size == 1
  claim before draw_sightings(_, shown, view, _) { identical(shown, scene) and view.shows(scene) }

  pen = brush.pen_for(canvas) else return
  frame = Frame(F64(canvas.client_width), F64(canvas.client_height))
  scenery.draw(pen, frame, scene.watcher, motion.eased(now.sunset))

  // The view swings into place as the sight lines fan out.
  view = view_of(scene, frame)
  pen.translate(left_edge(frame) + 90.0 * (1.0 - motion.eased(now.fan)), frame.horizon)
  for column in view.columns {
    draw_track(pen, scene, view, column, frame.height - frame.horizon)
  }

  draw_sightings(pen, scene, view, now)
}

// The children who are seen are counted off from the left.
fn draw_sightings(pen: Pen, scene: Scene, view: Panorama, now: Motion) {
  spec occupied = view.columns.filter(column => not column.ray.children.is_empty())
  claim before draw_sighting(_, _, _, column, number, _) {
    number == draw_sighting.calls.size + 1 and identical(column, occupied[number - 1])
  }

  claim draw_sighting.calls.size == occupied.size
  claim never uses brush.label except [draw_sighting]
  claim never uses figures.draw_hider except [draw_sighting]

  for index, column in view.columns.filter(column => not column.ray.children.is_empty()) {
    draw_sighting(pen, scene, view, column, index + 1, now)
  }
}

fn feet_of(view: Panorama, column: Column, spot: Spot) -> Point {
  point(column.x, eye_level * view.height_at(spot))
}

fn draw_track(pen: Pen, scene: Scene, view: Panorama, column: Column, length: F64) {
  (far, near) = (point(column.x, 5.0), point(column.x, length - 12.0))
  blanks = scene.marks.blanks(column.ray.spots)
  if scene.is_pointed_at(column.ray) { line(pen, far, near, 10.0, "rgb(255 255 255 / 0.7)") }
  if scene.is_solved or (blanks.is_empty() and column.ray.children.is_empty()) { return }
  pen.global_alpha = 0.3
  line(pen, far, near, 1.0, names.seeker(scene.watcher).color)
  pen.global_alpha = 1.0
  for spot in blanks {
    feet = feet_of(view, column, spot)
    radius = 0.065 * view.height_at(spot)
    oval(pen, feet.x, feet.y, 1.5 * radius, 0.9 * radius, paper)
    oval(pen, feet.x, feet.y, 0.9 * radius, 0.5 * radius, "#75853f")
  }
}

// The patch that a label is written on, about its middle.
data Plate { x: F64, y: F64, width: F64, height: F64 }

data Plates { name: Plate, number: Plate, behind: Plate }

// The labels hold still while their child jumps, so that they keep clear of the caption.
fn plates_of(view: Panorama, column: Column) -> Plates {
  (front, x, size) = (column.ray.children[0], column.x, view.label_size)
  (feet, width) = (feet_of(view, column, front), panorama.label_girth * size)
  over_head = feet.y - 1.05 * view.height_at(front) - size
  Plates {
    name: Plate { x, y: over_head - 1.5 * size, width, height: 1.35 * size },
    number: Plate { x, y: over_head, width: 1.5 * size, height: 1.5 * size },
    behind: Plate { x, y: feet.y + size, width, height: 1.35 * size },
  }
}

fn draw_plate(pen: Pen, plate: Plate, radius: F64, color: Str) {
  slab(pen, plate.x, plate.y, plate.width, plate.height, radius, color)
}

// Only the child at the front is drawn. The seeker's count and the name of their spot are over
// their head, and a tag at their feet says how many are behind them.
fn draw_sighting(pen: Pen, scene: Scene, view: Panorama, column: Column, number: Int, now: Motion) {
  spec hidden = column.ray.hidden_count()
  claim before figures.draw_hider(_, spot, _, _, _, _, is_tried) {
    column.ray.children.first() == spot and is_tried == (scene.firmness_at(spot) != :firm)
  }

  claim before brush.label(_, text, _, _, _, _) {
    text == match brush.label.calls.size {
      0 => "{number}"
      1 => names.spot(column.ray.children[0])
      else => "+{hidden}"
    }
  }

  claim figures.draw_hider.calls.size == 1
    and brush.label.calls.size == if hidden > 0 { 3 } else { 2 }

  // The labels are straight above or below their own child.
  claim before figures.draw_hider(_, _, ground, _, _, _, _) { identical(ground.x, column.x) }
  claim before brush.label(_, _, x, _, _, _) { identical(x, column.x) }

  front = column.ray.children[0]
  (feet, height) = (feet_of(view, column, front), view.height_at(front))
  pose: Pose = if scene.is_solved { :cheering } else { :standing }
  figures.draw_hider(pen, front, feet, height, pose, now, is_tried: scene.is_tried(front))

  (plates, size) = (plates_of(view, column), view.label_size)
  draw_plate(pen, plates.number, size, names.seeker(scene.watcher).color)
  number_size = if number < 10 { size } else { 0.8 * size }
  brush.label(pen, "{number}", plates.number.x, plates.number.y, number_size, "white")
  draw_plate(pen, plates.name, 0.3 * size, paper)
  brush.label(pen, names.spot(front), plates.name.x, plates.name.y, size, brush.ink)
  behind = column.ray.hidden_count()
  if behind > 0 {
    draw_plate(pen, plates.behind, size, brush.shade)
    brush.label(pen, "+{behind}", plates.behind.x, plates.behind.y, 0.9 * size, "white")
  }
}
