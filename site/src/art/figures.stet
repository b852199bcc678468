// The children. Each is drawn 100 units tall with its feet at the origin, and then scaled.
import browser
import math { pi }
import random
import ../motion { Motion }
import ../names
import ../plain { SeekerIndex }
import ../sight { Spot }
import ./brush { Pen, Point, disc, ink, line, oval, paper, point, slab }

pub type Pose = standing | crouching | cheering

type Hairstyle = short | bunches | curls | topknot

data Looks { skin: Str, hair: Str, style: Hairstyle, jumper: Str }

const crouch_depth = 24.0

const skins = ["#f8d3b0", "#c98d5e", "#eab588", "#935f3c", "#fbdcc4"]
const hair_colors = ["#4a2f1d", "#211b1a", "#b4552a", "#2e211b", "#d9a441"]
const jumpers = ["#f6b93b", "#3fb8af", "#f58a7a", "#7aa7f0", "#fff3dc", "#b99ae8"]

// A child's looks follow from the spot, so they're the same on the plain and on the horizon.
fn looks_at(spot: Spot) -> Looks {
  var rng = random.new(spot.row * 10 + spot.column)
  complexion = rng.below(skins.size)
  Looks {
    skin: skins[complexion],
    hair: hair_colors[complexion],
    style: Hairstyle.all[rng.below(Hairstyle.all.size)],
    jumper: jumpers[rng.below(jumpers.size)],
  }
}

pub fn draw_hider(
  pen: Pen,
  spot: Spot,
  ground: Point,
  full_height: F64,
  pose: Pose,
  now: Motion,
  is_tried: Bool = false,
) {
  (looks, height) = (looks_at(spot), full_height * now.size_of(spot))
  oval(pen, ground.x, ground.y, 0.25 * height, 0.07 * height, "rgb(50 60 20 / 0.25)")
  stand_at(pen, ground - point(0.0, now.hop_of(spot) * height), height)
  if is_tried { draw_cut_out(pen, pose) } else { draw_in_color(pen, looks, pose) }
  pen.restore()
}

fn draw_in_color(pen: Pen, looks: Looks, pose: Pose) {
  if pose == :crouching {
    draw_huddle(pen, looks)
    pen.translate(0, crouch_depth)
  } else {
    draw_body(pen, looks, if pose == :cheering { point(27.0, -66.0) } else { point(22.0, -27.0) })
  }

  draw_head(pen, looks)
  draw_face(pen, pose)
}

// A trial's child is a paper doll, who ducks when hidden as the others do.
fn draw_cut_out(pen: Pen, pose: Pose) {
  pen.begin_path()
  if pose == :crouching {
    pen.round_rect(-22.0, -36.0, 44.0, 34.0, 12.0)
    brush.cut_out(pen, 6.0)
    pen.translate(0, crouch_depth)
    pen.begin_path()
    pen.arc(0, -75.0, 25.0, 0, 2.0 * pi)
  } else {
    trace_outline(pen)
  }

  brush.cut_out(pen, 6.0)
  for side in [-1.0, 1.0] { disc(pen, side * 9.0, -73.0, 4.0, brush.violet) }
}

// A child whom a hint supposes is only an outline, with a question mark for a face.
pub fn draw_supposed(pen: Pen, feet: Point, height: F64) {
  stand_at(pen, feet, height)
  pen.begin_path()
  trace_outline(pen)
  brush.sketch(pen, 4.5)
  brush.label(pen, "?", 0.0, -75.0, 38.0, brush.blue)
  pen.restore()
}

fn trace_outline(pen: Pen) {
  pen.arc(0, -75.0, 25.0, 0.65 * pi, 0.35 * pi)
  for (x, y) in right_side { pen.line_to(x, y) }
  for (x, y) in right_side.reversed() { pen.line_to(-x, y) }
  pen.close_path()
}

// That outline, from the hand to between the legs.
const right_side = [(31.0, -30.0), (17.0, -27.0), (17.0, 0.0), (5.0, 0.0), (0.0, -14.0)]

// A seeker wears a sun hat and looks through binoculars.
pub fn draw_seeker(pen: Pen, index: SeekerIndex, feet: Point, height: F64) {
  color = names.seeker(index).color
  looks = Looks { skin: skins[index], hair: hair_colors[index], style: :short, jumper: color }
  stand_at(pen, feet, height)
  draw_body(pen, looks, point(22.0, -64.0))
  draw_head(pen, looks)
  slab(pen, 0.0, -95.0, 36.0, 20.0, 10.0, color)
  oval(pen, 0.0, -86.0, 31.0, 6.0, color)
  slab(pen, 0.0, -92.0, 36.0, 3.5, 1.0, paper)
  for side in [-1.0, 1.0] {
    disc(pen, side * 9.5, -69.0, 10.0, ink)
    disc(pen, side * 9.5, -69.0, 6.5, "#bfe6f7")
    disc(pen, side * 9.5 - 2.0, -71.0, 2.0, "white")
  }

  pen.restore()
}

fn stand_at(pen: Pen, feet: Point, height: F64) {
  pen.save()
  pen.translate(feet.x, feet.y)
  pen.scale(height / 100.0, height / 100.0)
}

// `hand` is where the hand on the right is, and the other mirrors it.
fn draw_body(pen: Pen, looks: Looks, hand: Point) {
  for side in [-1.0, 1.0] {
    line(pen, point(side * 7.0, -22.0), point(side * 7.0, -5.0), 9.0, "#46506b")
    oval(pen, side * 8.5, -3.0, 7.0, 4.0, ink)
    line(pen, point(side * 13.0, -45.0), point(side * hand.x, hand.y), 9.0, looks.jumper)
    disc(pen, side * hand.x, hand.y, 5.0, looks.skin)
  }

  slab(pen, 0.0, -36.0, 31.0, 35.0, 10.0, looks.jumper)
  slab(pen, 0.0, -31.0, 31.0, 5.0, 0.0, "rgb(0 0 0 / 0.12)")
}

fn draw_huddle(pen: Pen, looks: Looks) {
  slab(pen, 0.0, -18.0, 40.0, 32.0, 15.0, looks.jumper)
  for side in [-1.0, 1.0] {
    oval(pen, side * 9.0, -12.0, 8.0, 10.0, "#46506b")
    oval(pen, side * 9.0, -3.0, 7.5, 4.0, ink)
    disc(pen, side * 13.0, -18.0, 5.0, looks.skin)
  }
}

// The ovals that a head's outline is made of, each as its middle, half width and half height.
fn hair_in(style: Hairstyle) -> List<(F64, F64, F64, F64)> {
  tufts: List<(F64, F64, F64, F64)> = match style {
    :short => []
    :bunches => [(-23.0, -70.0, 7.0, 10.0), (23.0, -70.0, 7.0, 10.0)]
    :curls => List.filled_by(7, curl => {
      angle = pi * F64(curl) / 6.0
      (19.0 * angle.cos(), -74.0 - 18.0 * angle.sin(), 8.5, 8.5)
    })
    :topknot => [(0.0, -96.0, 8.0, 8.0)]
  }

  tufts + [(0.0, -73.0, 22.0, 22.0)]
}

// These three take a point in the figure's own units.
pub fn is_on_head(place: Point, spot: Spot, pose: Pose, is_outline: Bool) -> Bool {
  upright = if pose == :crouching { place - point(0.0, crouch_depth) } else { place }
  if is_outline { return upright.is_in_oval(0.0, -75.0, 28.0, 28.0) }
  is_on_hair(upright, looks_at(spot).style)
}

pub fn is_on_seekers_head(place: Point) -> Bool {
  is_on_hair(place, :short)
    or place.is_in_slab(0.0, -95.0, 36.0, 20.0, 10.0)
    or place.is_in_oval(0.0, -86.0, 31.0, 6.0)
}

fn is_on_hair(place: Point, style: Hairstyle) -> Bool {
  hair_in(style).any(((x, y, across, down)) => place.is_in_oval(x, y, across, down))
}

fn draw_head(pen: Pen, looks: Looks) {
  for (x, y, across, down) in hair_in(looks.style) { oval(pen, x, y, across, down, looks.hair) }
  oval(pen, 0.0, -68.0, 19.5, 17.5, looks.skin)
  oval(pen, -7.0, -85.0, 13.0, 7.0, looks.hair)
  oval(pen, 10.0, -84.0, 9.0, 5.5, looks.hair)
}

// A child who's been seen looks startled, and one who's hidden grins with eyes shut.
fn draw_face(pen: Pen, pose: Pose) {
  for side in [-1.0, 1.0] {
    disc(pen, side * 13.0, -62.0, 3.6, "rgb(235 90 80 / 0.35)")
    if pose == :standing {
      oval(pen, side * 7.5, -69.0, 2.4, 3.2, ink)
    } else {
      pen.begin_path()
      pen.arc(side * 7.5, -67.0, 3.6, pi, 0)
      brush.stroke(pen, 2.0, ink)
    }
  }

  if pose == :standing { return oval(pen, 0.0, -58.5, 2.6, 3.0, "#7a2e24") }
  pen.fill_style = "#7a2e24"
  pen.begin_path()
  pen.arc(0, -61.0, if pose == :cheering { 6.5 } else { 4.5 }, 0, pi)
  pen.fill()
}
