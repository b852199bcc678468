// Which spots the pointer means. Its places are in the units that the plain is drawn in.
import ./art/brush { Point }
import ./art/figures { Head }
import ./art/staging { place_of, square }
import ./motion { Motion }
import ./plain { Plain }
import ./scene { Scene }
import ./sight { Spot }

// A sight line with two spots can pass within 0.277 of a gap of a third, so this can't grow much.
const reach = square / 4.0

// The spot of the figure that's there, or else the nearest dot's. It's none off the plain.
pub fn spot_at(scene: Scene, place: Point) -> Spot? {
  side = F64(scene.puzzle.plain.width) * square
  if not (0.0 <= place.x < side and 0.0 <= place.y < side) { return none }
  if figure_at(scene, place) is some(spot) { return spot }
  plain.grid(scene.puzzle.plain.width).min_by(spot => (place_of(spot) - place).length())
}

// Whose head or number is painted at this place, once everyone is still. The rest of a figure is
// nearer to its own dot than to any other.
fn figure_at(scene: Scene, place: Point) -> Spot? {
  // The seekers are painted last, in order.
  for index, seeker in reverse scene.puzzle.plain.seekers {
    bubble = staging.bubble_of(scene, index)
    if bubble.outline.covers((place - bubble.middle) / bubble.growth)
        or is_on_head(figures.seekers_head(), seeker.spot, place) {
      return seeker.spot
    }
  }

  scene.puzzle.plain.spots.last_where(spot => {
    child = staging.child_at(scene, spot, Motion {}) else return false
    is_on_head(figures.head_of(child, spot), spot, place)
  })
}

fn is_on_head(head: Head, spot: Spot, place: Point) -> Bool {
  from_feet = (place - place_of(spot)) * (figures.own_height / staging.child_height)
  head.shapes.any(shape => shape.covers(from_feet - brush.point(0.0, head.drop)))
}

// The spots whose dots a drag comes close to. It runs straight from each of its points to the next.
pub fn spots_along(field: Plain, path: [Point]) -> List<Spot> {
  field.spots.filter(spot => {
    for leg in 1..path.size {
      if distance_to_leg(place_of(spot), path[leg - 1], path[leg]) <= reach { return true }
    }

    false
  })
}

fn distance_to_leg(place: Point, start: Point, end: Point) -> F64 {
  (leg, offset) = (end - start, place - start)
  share = if start == end { 0.0 } else { (offset.dot(leg) / leg.dot(leg)).clamp(0.0, 1.0) }
  (offset - leg * share).length()
}
