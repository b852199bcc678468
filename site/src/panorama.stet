// Lays a seeker's sight lines out along the horizon, from left to right as the seeker turns
// clockwise. Angles only decide where things are drawn, and never who is seen.
import math { tau }
import ./scene { Ray, Scene }
import ./sight { Spot }

// A child with arms out is this wide for their height.
pub const girth = 0.64

// No label is wider than this, for the size of its lettering.
pub const label_girth = 1.9

const label_pitch = label_girth + 0.1
const line_spacing = 5.0
const tightest_spacing = 2.0
const margin = 14.0

pub data Column { ray: Ray, x: F64 }

// `tallest` is the height of a child who's one step away.
pub data Panorama { eye: Spot, columns: List<Column>, tallest: F64, label_size: F64 }

// Wherever the angles put them, each of the watcher's rays has one column.
pub spec fn Panorama.shows(self, scene: Scene) -> Bool {
  is_permutation(@columns.map(column => column.ray), scene.rays())
}

// A true perspective would shrink the furthest child to a speck, so this is gentler.
pub fn Panorama.height_at(self, spot: Spot) -> F64 { @tallest * nearness(@eye, spot) }

fn nearness(eye: Spot, spot: Spot) -> F64 {
  away = spot.offset_from(eye)
  1.0 / F64(away.across).hypot(F64(away.down)).sqrt()
}

pub fn Panorama.column_near(self, x: F64) -> Column? {
  @columns.min_by(column => (column.x - x).abs().to_int_clamped(0, 100_000))
}

// Only exact cover counts, so two children who are nearly in line mustn't overlap in the picture.
// Nor must their labels. Their lines are eased apart, and if that isn't enough, everyone is drawn
// smaller.
pub fn lay_out(scene: Scene, width: F64, tallest: F64) -> Panorama {
  claim result.shows(scene)

  eye = scene.eye()
  turns = in_turning_order(eye, scene.rays())
  bulks =
    turns.map(turn => turn.ray.children.first().map(front => girth * nearness(eye, front)) else 0.0)
  fit = fit_into(max(width - 2.0 * margin, 0.0), bulks, tallest)

  // A little is added to each side of the view, so that its first and last lines aren't at the
  // edge.
  sweep = (turns.last()?.angle else 0.0) + 0.3
  wanted = turns.map(turn => width * (turn.angle + 0.15) / sweep)
  xs = spread(wanted, bulks.map(bulk => fit.width_of(bulk)), width)
  columns = List.filled_by(turns.size, i => Column { ray: turns[i].ray, x: xs[i] })
  prove identical(columns.map(column => column.ray), turns.map(turn => turn.ray))
  Panorama { eye, columns, tallest: fit.height, label_size: fit.label_size }
}

data Fit { height: F64, label_size: F64, spacing: F64 }

// A line's bulk is the width of its front child, as a share of `height`, or 0 if it has nobody.
fn Fit.width_of(self, bulk: F64) -> F64 {
  if bulk == 0.0 { @spacing } else { max(bulk * @height + @spacing, label_pitch * @label_size) }
}

// The labels have first call on the room, then the gaps between the lines, and then the children.
fn fit_into(room: F64, bulks: [F64], tallest: F64) -> Fit {
  empty = F64(bulks.count(bulk => bulk == 0.0))
  occupied = max(F64(bulks.size) - empty, 1.0)
  share = max(room - tightest_spacing * empty, 0.0) / occupied
  label_size = min((0.14 * tallest).clamp(10.0, 14.0), share / label_pitch)
  spacing = min(line_spacing, (room - occupied * label_pitch * label_size) / max(empty, 1.0))
  var fit = Fit { height: tallest, label_size, spacing: max(spacing, tightest_spacing) }

  // The labels may fill the room exactly, so half a pixel is allowed for rounding.
  while fit.height >= 1.0 and bulks.sum(bulk => fit.width_of(bulk)) > room + 0.5 {
    fit.height -= 1.0
  }

  fit
}

pub data Turn { ray: Ray, angle: F64 }

// The view begins just after the widest stretch that has no line, and angles count from there.
pub fn in_turning_order(eye: Spot, rays: [Ray]) -> List<Turn> {
  claim is_permutation(result.map(turn => turn.ray), rays)

  var turns = rays.map(ray => Turn { ray, angle: bearing(eye, ray.spots[0]) })
  spec unsorted = turns
  prove identical(unsorted.map(turn => turn.ray), rays)
  turns.sort_with((a, b) => a.angle < b.angle)
  spec sorted = turns.map(turn => turn.ray)
  var first = 0, widest = 0.0
  for i, turn in turns {
    previous = if i == 0 { turns[turns.size - 1].angle - tau } else { turns[i - 1].angle }
    if turn.angle - previous > widest + 0.001 { (first, widest) = (i, turn.angle - previous) }
  }

  turned = List.filled_by(turns.size, i => {
    turn = turns[(first + i) % turns.size]
    laps = F64((first + i) / turns.size)
    Turn { ray: turn.ray, angle: turn.angle + laps * tau - turns[first].angle }
  })

  prove 0 <= first <= turns.size
  prove every i in 0..turns.size {
    (first + i) % turns.size
      == if first + i < turns.size { first + i } else { first + i - turns.size }
  }

  prove identical(turned.map(turn => turn.ray), sorted[first..] + sorted[..first])
  turned
}

fn bearing(eye: Spot, spot: Spot) -> F64 {
  away = spot.offset_from(eye)
  F64(away.down).atan2(F64(away.across))
}

// Moves things of these widths from where they're wanted until none overlap. Shoving them all one
// way would be lopsided, so this takes the middle of doing it each way.
fn spread(wanted: [F64], widths: [F64], width: F64) -> List<F64> {
  rightward = shove_left(shove_right(wanted, widths), widths, width)
  leftward = shove_right(shove_left(wanted, widths, width), widths)
  List.filled_by(wanted.size, i => (rightward[i] + leftward[i]) / 2.0)
}

fn shove_right(xs: [F64], widths: [F64]) -> List<F64> {
  var moved = List<F64>(), edge = margin
  for i, x in xs {
    moved.push(max(x, edge + widths[i] / 2.0))
    edge = moved[i] + widths[i] / 2.0
  }

  moved
}

fn shove_left(xs: [F64], widths: [F64], width: F64) -> List<F64> {
  mirrored = shove_right(xs.reversed().map(x => width - x), widths.reversed())
  mirrored.reversed().map(x => width - x)
}
