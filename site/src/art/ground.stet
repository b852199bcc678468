// Draws the plain from above, as staging.stet sets it out.
import browser
import math { tau }
import random
import ../motion { Motion }
import ../names
import ../panorama
import ../plain { SeekerIndex }
import ../scene { Ray, Scene }
import ../sight { Spot }
import ./brush { Pen, Point, Shape, disc, ink, line, oval, paper, point, slab }
import ./figures
import ./staging { child_height, place_of, square }

// `corner_radius` is in CSS pixels. It rounds only the grass, so a flag in a corner stays whole.
pub fn paint(canvas: HTMLCanvasElement, scene: Scene, now: Motion, corner_radius: F64 = 0.0) {
  pen = brush.pen_for(canvas) else return
  side = F64(scene.puzzle.plain.width) * square
  zoom = F64(canvas.client_width) / side
  pen.scale(zoom, zoom)
  draw_grass(pen, scene.puzzle.plain.width, corner_radius / zoom)
  for turn in panorama.in_turning_order(scene.eye(), scene.rays()) {
    draw_ray(pen, scene, turn.ray, now.reach(turn.angle / tau))
  }

  for spot in scene.hint?.left_to_do(scene.marks) else [] { draw_ring(pen, place_of(spot)) }
  for spot in scene.puzzle.plain.spots { draw_spot(pen, scene, spot, now) }
  for index, seeker in scene.puzzle.plain.seekers {
    draw_seeker(pen, scene, index, place_of(seeker.spot))
  }
}

// The grass is mown in stripes, which lead the eye along a row to its count.
fn draw_grass(pen: Pen, width: Int, corner_radius: F64) {
  side = F64(width) * square
  pen.clear_rect(0, 0, side, side)
  pen.save()
  pen.begin_path()
  pen.round_rect(0, 0, side, side, corner_radius)
  pen.clip()
  for row in 0..width {
    pen.fill_style = if row % 2 == 0 { "#e6ecb4" } else { "#dde6a4" }
    pen.fill_rect(0, F64(row) * square, side, square + 1.0)
  }

  var rng = random.new(width)
  for _ in 0..width * width {
    root = point(rng.float() * side, rng.float() * side)
    for lean in [-1.0, 0.0, 1.0] {
      tip = root + point(lean * 4.0, lean.abs() * 2.0 - 7.0)
      line(pen, root + point(lean * 1.5, 0.0), tip, 1.2, "#c6d486")
    }
  }

  pen.restore()
}

// A ray is bright as far as the first child on it, and is that child's shadow from there on.
fn draw_ray(pen: Pen, scene: Scene, ray: Ray, reach: F64) {
  color = names.seeker(scene.watcher).color
  eye = place_of(scene.eye())
  end = eye + (place_of(ray.spots[ray.spots.size - 1]) - eye) * reach
  if scene.is_pointed_at(ray) { line(pen, eye, end, 22.0, "rgb(255 255 255 / 0.75)") }
  if ray.children.first() is some(front) {
    stop = eye + (place_of(front) - eye) * reach
    pen.global_alpha = 0.3 * reach
    line(pen, stop, end, 16.0, brush.shade)
    pen.global_alpha = 1.0
    line(pen, eye, stop, 4.5, color)
  } else {
    is_open = ray.spots.any(spot => scene.marks.at(spot) == :blank) and not scene.is_solved
    pen.global_alpha = if scene.is_pointed_at(ray) { 0.9 } else if is_open { 0.5 } else { 0.1 }

    // The lines on which someone could hide are the ones that matter, so they're bolder.
    line(pen, eye, end, if ray.spots.size > 1 { 2.6 } else { 0.9 }, color)
    pen.global_alpha = 1.0
  }
}

fn draw_ring(pen: Pen, place: Point) {
  disc(pen, place.x, place.y, 23.0, "#e09a00")
  disc(pen, place.x, place.y, 19.5, "#ffe9a3")
}

fn draw_spot(pen: Pen, scene: Scene, spot: Spot, now: Motion) {
  place = place_of(spot)
  if scene.firmness_at(spot) == :supposition { draw_flag(pen, place) }
  match staging.child_at(scene, spot, now) {
    some(:placed(pose, is_tried)) =>
      figures.draw_hider(pen, spot, place, child_height, pose, now, is_tried: is_tried)
    some(:supposed) => figures.draw_supposed(pen, place, child_height)
    none if scene.supposed_at(spot) == :nobody => draw_supposed_cross(pen, place)
    none => draw_dot_or_cross(pen, scene, spot, now)
  }
}

// These fade once the puzzle is won.
fn draw_dot_or_cross(pen: Pen, scene: Scene, spot: Spot, now: Motion) {
  place = place_of(spot)
  pen.global_alpha = 1.0 - 0.75 * now.sunset
  if scene.marks.at(spot) == :blank {
    disc(pen, place.x, place.y, 8.0, paper)
    disc(pen, place.x, place.y, 5.0, "#75853f")
  } else if scene.is_tried(spot) {
    draw_tried_cross(pen, place)
  } else {
    draw_cross(pen, place, "#7d7850")
  }

  pen.global_alpha = 1.0
}

fn draw_cross(pen: Pen, place: Point, color: Str) {
  for lean in [-7.0, 7.0] {
    line(pen, place + point(lean, -7.0), place + point(-lean, 7.0), 4.0, color)
  }
}

fn draw_tried_cross(pen: Pen, place: Point) {
  pen.begin_path()
  pen.round_rect(place.x - 17.0, place.y - 17.0, 34.0, 34.0, 3.0)
  brush.cut_out(pen, 4.0)
  draw_cross(pen, place, brush.violet)
}

fn draw_supposed_cross(pen: Pen, place: Point) {
  pen.begin_path()
  pen.arc(place.x, place.y, 18.0, 0, tau)
  brush.sketch(pen, 3.0)
  draw_cross(pen, place, brush.blue)
}

// The supposition's flag stands to its right, and keeps within its square.
fn draw_flag(pen: Pen, place: Point) {
  top = place + point(25.0, -68.0)
  line(pen, place + point(25.0, 16.0), top, 4.5, brush.violet)
  pen.fill_style = brush.violet
  pen.fill_rect(top.x, top.y, 24.0, 26.0)
}

fn draw_seeker(pen: Pen, scene: Scene, index: SeekerIndex, place: Point) {
  color = names.seeker(index).color
  if index == scene.watcher {
    oval(pen, place.x, place.y, 33.0, 17.0, paper)
    oval(pen, place.x, place.y, 29.0, 14.0, color)
  }

  oval(pen, place.x, place.y, 22.0, 10.0, paper)
  figures.draw_seeker(pen, index, place, child_height)

  bubble = staging.bubble_of(scene, index)
  pen.save()
  pen.translate(bubble.middle.x, bubble.middle.y)
  pen.scale(bubble.growth, bubble.growth)
  draw_bubble(pen, scene, index, bubble.outline)
  pen.restore()
}

// The bubble has the seeker's count, and changes as a row's count does when it's met or passed.
fn draw_bubble(pen: Pen, scene: Scene, index: SeekerIndex, outline: Shape) {
  claim before brush.label(_, text) { text == "{scene.tallies.seekers[index].want}" }
  claim brush.label.calls.size == 1

  tally = scene.tallies.seekers[index]
  (fill, text, radius) = match tally.standing() {
    :short => (paper, ink, 16.0)
    :met => ("#2f7d43", "white", 16.0)
    :over => ("#a31515", "white", 3.0)
  }

  brush.fill(pen, outline, names.seeker(index).color)
  slab(pen, 0.0, 0.0, 32.0, 32.0, radius, fill)
  size = if tally.want < 10 { 23.0 } else { 19.0 }
  brush.label(pen, "{tally.want}", 0.0, 0.0, size, text)
}
