// Draws the plain from above. Each spot has a square of 100 units.
import browser
import math { tau }
import random
import ../marks { Mark }
import ../motion { Motion }
import ../names
import ../panorama
import ../plain { SeekerIndex }
import ../scene { Ray, Scene }
import ../sight { Spot }
import ../tally { Tally }
import ./brush { Pen, Point, disc, ink, line, oval, paper, point, slab }
import ./figures { Pose }

pub const square = 100.0
const child_height = 66.0

// A spot is low in its square, so that a child who stands on it is all inside the square.
pub fn place_of(spot: Spot) -> Point {
  point((F64(spot.column) + 0.5) * square, (F64(spot.row) + 0.72) * square)
}

// `corner_radius` is in CSS pixels. It rounds only the grass, so a flag in a corner stays whole.
pub fn paint(canvas: HTMLCanvasElement, scene: Scene, now: Motion, corner_radius: F64 = 0.0) {
  pen = brush.pen_for(canvas) else return
  side = F64(scene.puzzle.plain.width) * square
  zoom = F64(canvas.client_width) / side
  pen.scale(zoom, zoom)
  draw_grass(pen, scene.puzzle.plain.width, corner_radius / zoom)
  for turn in panorama.in_turning_order(scene.eye(), scene.rays()) {
    draw_ray(pen, scene, turn.ray, now.reach(turn.angle / tau))
  }

  for spot in scene.hint?.left_to_do(scene.marks) else [] { draw_ring(pen, place_of(spot)) }
  for spot in scene.puzzle.plain.spots { draw_spot(pen, scene, spot, now) }
  for index, seeker in scene.puzzle.plain.seekers {
    draw_seeker(pen, scene, index, place_of(seeker.spot))
  }
}

// The grass is mown in stripes, which lead the eye along a row to its count.
fn draw_grass(pen: Pen, width: Int, corner_radius: F64) {
  side = F64(width) * square
  pen.clear_rect(0, 0, side, side)
  pen.save()
  pen.begin_path()
  pen.round_rect(0, 0, side, side, corner_radius)
  pen.clip()
  for row in 0..width {
    pen.fill_style = if row % 2 == 0 { "#e6ecb4" } else { "#dde6a4" }
    pen.fill_rect(0, F64(row) * square, side, square + 1.0)
  }

  var rng = random.new(width)
  for _ in 0..width * width {
    root = point(rng.float() * side, rng.float() * side)
    for lean in [-1.0, 0.0, 1.0] {
      tip = root + point(lean * 4.0, lean.abs() * 2.0 - 7.0)
      line(pen, root + point(lean * 1.5, 0.0), tip, 1.2, "#c6d486")
    }
  }

  pen.restore()
}

// A ray is bright as far as the first child on it, and is that child's shadow from there on.
fn draw_ray(pen: Pen, scene: Scene, ray: Ray, reach: F64) {
  color = names.seeker(scene.watcher).color
  eye = place_of(scene.eye())
  end = eye + (place_of(ray.spots[ray.spots.size - 1]) - eye) * reach
  if scene.is_pointed_at(ray) { line(pen, eye, end, 22.0, "rgb(255 255 255 / 0.75)") }
  if ray.children.first() is some(front) {
    stop = eye + (place_of(front) - eye) * reach
    pen.global_alpha = 0.3 * reach
    line(pen, stop, end, 16.0, brush.shade)
    pen.global_alpha = 1.0
    line(pen, eye, stop, 4.5, color)
  } else {
    is_open = ray.spots.any(spot => scene.marks.at(spot) == :blank) and not scene.is_solved
    pen.global_alpha = if scene.is_pointed_at(ray) { 0.9 } else if is_open { 0.5 } else { 0.1 }

    // The lines on which someone could hide are the ones that matter, so they're bolder.
    line(pen, eye, end, if ray.spots.size > 1 { 2.6 } else { 0.9 }, color)
    pen.global_alpha = 1.0
  }
}

fn draw_ring(pen: Pen, place: Point) {
  disc(pen, place.x, place.y, 23.0, "#e09a00")
  disc(pen, place.x, place.y, 19.5, "#ffe9a3")
}

// The pencil marks fade once the puzzle is won.
fn draw_spot(pen: Pen, scene: Scene, spot: Spot, now: Motion) {
  (mark, place) = (scene.marks.at(spot), place_of(spot))
  if scene.supposed_at(spot) != :blank { return draw_supposed(pen, scene.supposed_at(spot), place) }
  is_tried = scene.firmness_at(spot) != :firm
  if scene.firmness_at(spot) == :supposition { draw_flag(pen, place) }
  if mark != :child { pen.global_alpha = 1.0 - 0.75 * now.sunset }
  match mark {
    :blank => {
      disc(pen, place.x, place.y, 8.0, paper)
      disc(pen, place.x, place.y, 5.0, "#75853f")
    }
    :nobody if is_tried => draw_tried_cross(pen, place)
    :nobody => draw_cross(pen, place, "#7d7850")
    :child => figures.draw_hider(
      pen,
      spot,
      place,
      child_height,
      pose_at(scene, spot, now),
      now,
      is_tried: is_tried,
    )
  }

  pen.global_alpha = 1.0
}

fn draw_cross(pen: Pen, place: Point, color: Str) {
  for lean in [-7.0, 7.0] {
    line(pen, place + point(lean, -7.0), place + point(-lean, 7.0), 4.0, color)
  }
}

fn draw_tried_cross(pen: Pen, place: Point) {
  pen.begin_path()
  pen.round_rect(place.x - 17.0, place.y - 17.0, 34.0, 34.0, 3.0)
  brush.cut_out(pen, 4.0)
  draw_cross(pen, place, brush.violet)
}

// The supposition's flag stands to its right, and keeps within its square.
fn draw_flag(pen: Pen, place: Point) {
  top = place + point(25.0, -68.0)
  line(pen, place + point(25.0, 16.0), top, 4.5, brush.violet)
  pen.fill_style = brush.violet
  pen.fill_rect(top.x, top.y, 24.0, 26.0)
}

fn draw_supposed(pen: Pen, mark: Mark, place: Point) {
  if mark == :child { return figures.draw_supposed(pen, place, child_height) }
  pen.begin_path()
  pen.arc(place.x, place.y, 18.0, 0, tau)
  brush.sketch(pen, 3.0)
  draw_cross(pen, place, brush.blue)
}

fn pose_at(scene: Scene, spot: Spot, now: Motion) -> Pose {
  if scene.is_hidden(spot) and not now.is_cheering() { return :crouching }
  if scene.is_solved { :cheering } else { :standing }
}

fn draw_seeker(pen: Pen, scene: Scene, index: SeekerIndex, place: Point) {
  color = names.seeker(index).color
  if index == scene.watcher {
    oval(pen, place.x, place.y, 33.0, 17.0, paper)
    oval(pen, place.x, place.y, 29.0, 14.0, color)
  }

  oval(pen, place.x, place.y, 22.0, 10.0, paper)
  figures.draw_seeker(pen, index, place, child_height)

  (middle, growth) = bubble_beside(scene, place)
  pen.save()
  pen.translate(middle.x, middle.y)
  pen.scale(growth, growth)
  draw_bubble(pen, scene, index)
  pen.restore()
}

// Where a seeker's bubble is, and its scale.
fn bubble_beside(scene: Scene, place: Point) -> (Point, F64) {
  // The squares of a wide plain are small, so its bubbles take up more of them.
  growth = 0.5 + 0.11 * F64(scene.puzzle.plain.width)
  is_at_edge = place.x + square > F64(scene.puzzle.plain.width) * square
  side = if is_at_edge { -1.0 } else { 1.0 }
  (place + point(side * (15.0 + 17.0 * growth), -26.0), growth)
}

const bubble_size = 35.0

fn bubble_radius(tally: Tally) -> F64 {
  if tally.standing() == :over { 5.0 } else { bubble_size / 2.0 }
}

// The bubble has the seeker's count, and changes as a row's count does when it's met or passed.
fn draw_bubble(pen: Pen, scene: Scene, index: SeekerIndex) {
  claim before brush.label(_, text) { text == "{scene.tallies.seekers[index].want}" }
  claim brush.label.calls.size == 1

  tally = scene.tallies.seekers[index]
  (fill, text, radius) = match tally.standing() {
    :short => (paper, ink, 16.0)
    :met => ("#2f7d43", "white", 16.0)
    :over => ("#a31515", "white", 3.0)
  }

  slab(pen, 0.0, 0.0, bubble_size, bubble_size, bubble_radius(tally), names.seeker(index).color)
  slab(pen, 0.0, 0.0, 32.0, 32.0, radius, fill)
  size = if tally.want < 10 { 23.0 } else { 19.0 }
  brush.label(pen, "{tally.want}", 0.0, 0.0, size, text)
}

// Whose head or number is painted at this place, once everyone is still. The rest of a figure is
// nearer to its own dot than to any other.
pub fn figure_at(scene: Scene, place: Point) -> Spot? {
  // The seekers are painted last, in order.
  for index, seeker in reverse scene.puzzle.plain.seekers {
    (middle, growth) = bubble_beside(scene, place_of(seeker.spot))
    radius = bubble_radius(scene.tallies.seekers[index])
    if ((place - middle) / growth).is_in_slab(0.0, 0.0, bubble_size, bubble_size, radius)
        or figures.is_on_seekers_head(from_feet(seeker.spot, place)) {
      return seeker.spot
    }
  }

  scene.puzzle.plain.spots.last_where(spot => is_on_child(scene, spot, from_feet(spot, place)))
}

// A place in the units of the figure who stands on this spot.
fn from_feet(spot: Spot, place: Point) -> Point {
  (place - place_of(spot)) * (100.0 / child_height)
}

fn is_on_child(scene: Scene, spot: Spot, place: Point) -> Bool {
  if scene.supposed_at(spot) == :child { return figures.is_on_head(place, spot, :standing, true) }
  if scene.marks.at(spot) != :child { return false }
  pose = if scene.is_hidden(spot) { Pose.crouching } else { :standing }
  figures.is_on_head(place, spot, pose, scene.firmness_at(spot) != :firm)
}
