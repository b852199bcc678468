// The children. Each is drawn `own_height` tall with its feet at the origin, and then scaled.
import browser
import math { pi }
import random
import ../motion { Motion }
import ../names
import ../plain { SeekerIndex }
import ../sight { Spot }
import ./brush { Pen, Point, Shape, disc, ink, line, oval, paper, point, slab }

pub const own_height = 100.0

pub type Pose = standing | crouching | cheering

// A child is either one whom a hint supposes, or one who's been placed, perhaps in a trial.
pub type Child = supposed | placed(pose: Pose, is_tried: Bool)

// The shapes that a head's outline is made of, and how far they're lowered from standing height.
pub data Head { shapes: List<Shape>, drop: F64 = 0.0 }

type Hairstyle = short | bunches | curls | topknot

data Looks { skin: Str, hair: Str, style: Hairstyle, jumper: Str }

const crouch_depth = 24.0

// A cut-out and a supposed child have the same plain round head.
const round_head_y = -75.0
const round_head_radius = 25.0
const cut_out_edge = 6.0

// A seeker's hat is a crown and a brim.
const hat: List<Shape> = [:slab(0.0, -95.0, 36.0, 20.0, 10.0), :oval(0.0, -86.0, 31.0, 6.0)]
const seekers_hairstyle = Hairstyle.short

const skins = ["#f8d3b0", "#c98d5e", "#eab588", "#935f3c", "#fbdcc4"]
const hair_colors = ["#4a2f1d", "#211b1a", "#b4552a", "#2e211b", "#d9a441"]
const jumpers = ["#f6b93b", "#3fb8af", "#f58a7a", "#7aa7f0", "#fff3dc", "#b99ae8"]

// A child's looks follow from the spot, so they're the same on the plain and on the horizon.
fn looks_at(spot: Spot) -> Looks {
  var rng = random.new(spot.row * 10 + spot.column)
  complexion = rng.below(skins.size)
  Looks {
    skin: skins[complexion],
    hair: hair_colors[complexion],
    style: Hairstyle.all[rng.below(Hairstyle.all.size)],
    jumper: jumpers[rng.below(jumpers.size)],
  }
}

pub fn draw_hider(
  pen: Pen,
  spot: Spot,
  ground: Point,
  full_height: F64,
  pose: Pose,
  now: Motion,
  is_tried: Bool = false,
) {
  (looks, height) = (looks_at(spot), full_height * now.size_of(spot))
  oval(pen, ground.x, ground.y, 0.25 * height, 0.07 * height, "rgb(50 60 20 / 0.25)")
  stand_at(pen, ground - point(0.0, now.hop_of(spot) * height), height)
  if is_tried { draw_cut_out(pen, pose) } else { draw_in_color(pen, looks, pose) }
  pen.restore()
}

fn draw_in_color(pen: Pen, looks: Looks, pose: Pose) {
  if pose == :crouching {
    draw_huddle(pen, looks)
    pen.translate(0, crouch_depth)
  } else {
    draw_body(pen, looks, if pose == :cheering { point(27.0, -66.0) } else { point(22.0, -27.0) })
  }

  draw_head(pen, looks)
  draw_face(pen, pose)
}

// A trial's child is a paper doll, who ducks when hidden as the others do.
fn draw_cut_out(pen: Pen, pose: Pose) {
  pen.begin_path()
  if pose == :crouching {
    pen.round_rect(-22.0, -36.0, 44.0, 34.0, 12.0)
    brush.cut_out(pen, cut_out_edge)
    pen.translate(0, crouch_depth)
    pen.begin_path()
    pen.arc(0, round_head_y, round_head_radius, 0, 2.0 * pi)
  } else {
    trace_outline(pen)
  }

  brush.cut_out(pen, cut_out_edge)
  for side in [-1.0, 1.0] { disc(pen, side * 9.0, -73.0, 4.0, brush.violet) }
}

// A child whom a hint supposes is only an outline, with a question mark for a face.
pub fn draw_supposed(pen: Pen, feet: Point, height: F64) {
  stand_at(pen, feet, height)
  pen.begin_path()
  trace_outline(pen)
  brush.sketch(pen, 4.5)
  brush.label(pen, "?", 0.0, round_head_y, 38.0, brush.blue)
  pen.restore()
}

fn trace_outline(pen: Pen) {
  pen.arc(0, round_head_y, round_head_radius, 0.65 * pi, 0.35 * pi)
  for (x, y) in right_side { pen.line_to(x, y) }
  for (x, y) in right_side.reversed() { pen.line_to(-x, y) }
  pen.close_path()
}

// That outline, from the hand to between the legs.
const right_side = [(31.0, -30.0), (17.0, -27.0), (17.0, 0.0), (5.0, 0.0), (0.0, -14.0)]

// A seeker wears a sun hat and looks through binoculars.
pub fn draw_seeker(pen: Pen, index: SeekerIndex, feet: Point, height: F64) {
  color = names.seeker(index).color
  looks = Looks {
    skin: skins[index],
    hair: hair_colors[index],
    style: seekers_hairstyle,
    jumper: color,
  }

  stand_at(pen, feet, height)
  draw_body(pen, looks, point(22.0, -64.0))
  draw_head(pen, looks)
  for shape in hat { brush.fill(pen, shape, color) }
  slab(pen, 0.0, -92.0, 36.0, 3.5, 1.0, paper)
  for side in [-1.0, 1.0] {
    disc(pen, side * 9.5, -69.0, 10.0, ink)
    disc(pen, side * 9.5, -69.0, 6.5, "#bfe6f7")
    disc(pen, side * 9.5 - 2.0, -71.0, 2.0, "white")
  }

  pen.restore()
}

fn stand_at(pen: Pen, feet: Point, height: F64) {
  pen.save()
  pen.translate(feet.x, feet.y)
  pen.scale(height / own_height, height / own_height)
}

// `hand` is where the hand on the right is, and the other mirrors it.
fn draw_body(pen: Pen, looks: Looks, hand: Point) {
  for side in [-1.0, 1.0] {
    line(pen, point(side * 7.0, -22.0), point(side * 7.0, -5.0), 9.0, "#46506b")
    oval(pen, side * 8.5, -3.0, 7.0, 4.0, ink)
    line(pen, point(side * 13.0, -45.0), point(side * hand.x, hand.y), 9.0, looks.jumper)
    disc(pen, side * hand.x, hand.y, 5.0, looks.skin)
  }

  slab(pen, 0.0, -36.0, 31.0, 35.0, 10.0, looks.jumper)
  slab(pen, 0.0, -31.0, 31.0, 5.0, 0.0, "rgb(0 0 0 / 0.12)")
}

fn draw_huddle(pen: Pen, looks: Looks) {
  slab(pen, 0.0, -18.0, 40.0, 32.0, 15.0, looks.jumper)
  for side in [-1.0, 1.0] {
    oval(pen, side * 9.0, -12.0, 8.0, 10.0, "#46506b")
    oval(pen, side * 9.0, -3.0, 7.5, 4.0, ink)
    disc(pen, side * 13.0, -18.0, 5.0, looks.skin)
  }
}

pub fn head_of(child: Child, spot: Spot) -> Head {
  // Half of a cut-out's edge lies outside the circle that it follows.
  radius = round_head_radius + cut_out_edge / 2.0
  round = Shape.oval(0.0, round_head_y, radius, radius)
  :placed(pose, is_tried) = child else return Head { shapes: [round] }
  Head {
    shapes: if is_tried { [round] } else { hair_in(looks_at(spot).style) },
    drop: if pose == :crouching { crouch_depth } else { 0.0 },
  }
}

pub fn seekers_head() -> Head { Head { shapes: hair_in(seekers_hairstyle) + hat } }

// The hair goes all round the face, so it's the whole outline of a bare head.
fn hair_in(style: Hairstyle) -> List<Shape> {
  tufts: List<Shape> = match style {
    :short => []
    :bunches => [:oval(-23.0, -70.0, 7.0, 10.0), :oval(23.0, -70.0, 7.0, 10.0)]
    :curls => List.filled_by(7, curl => {
      angle = pi * F64(curl) / 6.0
      Shape.oval(19.0 * angle.cos(), -74.0 - 18.0 * angle.sin(), 8.5, 8.5)
    })
    :topknot => [:oval(0.0, -96.0, 8.0, 8.0)]
  }

  tufts + [Shape.oval(0.0, -73.0, 22.0, 22.0)]
}

fn draw_head(pen: Pen, looks: Looks) {
  for shape in hair_in(looks.style) { brush.fill(pen, shape, looks.hair) }
  oval(pen, 0.0, -68.0, 19.5, 17.5, looks.skin)
  oval(pen, -7.0, -85.0, 13.0, 7.0, looks.hair)
  oval(pen, 10.0, -84.0, 9.0, 5.5, looks.hair)
}

// A child who's been seen looks startled, and one who's hidden grins with eyes shut.
fn draw_face(pen: Pen, pose: Pose) {
  for side in [-1.0, 1.0] {
    disc(pen, side * 13.0, -62.0, 3.6, "rgb(235 90 80 / 0.35)")
    if pose == :standing {
      oval(pen, side * 7.5, -69.0, 2.4, 3.2, ink)
    } else {
      pen.begin_path()
      pen.arc(side * 7.5, -67.0, 3.6, pi, 0)
      brush.stroke(pen, 2.0, ink)
    }
  }

  if pose == :standing { return oval(pen, 0.0, -58.5, 2.6, 3.0, "#7a2e24") }
  pen.fill_style = "#7a2e24"
  pen.begin_path()
  pen.arc(0, -61.0, if pose == :cheering { 6.5 } else { 4.5 }, 0, pi)
  pen.fill()
}
