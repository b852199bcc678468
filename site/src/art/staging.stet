// Who stands where on the plain, and how. Both the painting and the pointer go by this, so that a
// press lands on what it seems to. Each spot has a square of 100 units.
import ../motion { Motion }
import ../plain { SeekerIndex }
import ../scene { Scene }
import ../sight { Spot }
import ./brush { Point, Shape, point }
import ./figures { Child, Pose }

pub const square = 100.0
pub const child_height = 66.0

// A spot is low in its square, so that a child who stands on it is all inside the square.
pub fn place_of(spot: Spot) -> Point {
  point((F64(spot.column) + 0.5) * square, (F64(spot.row) + 0.72) * square)
}

pub fn child_at(scene: Scene, spot: Spot, now: Motion) -> Child? {
  if scene.supposed_at(spot) == :child { return :supposed }
  if scene.marks.at(spot) != :child { return none }
  :placed(pose_at(scene, spot, now), scene.is_tried(spot))
}

fn pose_at(scene: Scene, spot: Spot, now: Motion) -> Pose {
  if scene.is_hidden(spot) and not now.is_cheering() { return :crouching }
  if scene.is_solved { :cheering } else { :standing }
}

// What a seeker's number is written on. Its outline is about its middle, and is scaled by `growth`.
pub data Bubble { middle: Point, growth: F64, outline: Shape }

const bubble_size = 35.0

pub fn bubble_of(scene: Scene, index: SeekerIndex) -> Bubble {
  (place, width) = (place_of(scene.puzzle.plain.seekers[index].spot), F64(scene.puzzle.plain.width))

  // The squares of a wide plain are small, so its bubbles take up more of them.
  growth = 0.5 + 0.11 * width
  is_at_edge = place.x + square > width * square
  side = if is_at_edge { -1.0 } else { 1.0 }
  radius = if scene.tallies.seekers[index].standing() == :over { 5.0 } else { bubble_size / 2.0 }
  Bubble {
    middle: place + point(side * (15.0 + 17.0 * growth), -26.0),
    growth,
    outline: :slab(0.0, 0.0, bubble_size, bubble_size, radius),
  }
}
