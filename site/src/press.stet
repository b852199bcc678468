// Follows one press on the plain, until it turns out to be a click or a drag. Its places are in the
// units that the plain is drawn in.
import ./aim
import ./art/brush { Point }
import ./game
import ./sight { Spot }

type Press =
  // The mouse's button is down, and its path hasn't left this spot yet.
  | held(spot: Spot, path: List<Point>)
  // It was let go on its spot, or it's one that can't drag. The browser's click is for this spot.
  | click(spot: Spot)
  // The button is still down, and spots have been crossed out as far as `reached`.
  | drag(reached: Point, own_move: Int?)
  // The browser ends a drag with a click too, and that mustn't mark anything.
  | over

var latest = Press.over

// A press doesn't carry on into a puzzle that another tab has put in this one's place.
task end_with_puzzle {
  restart on game.puzzle

  @latest = :over
}

pub fn begin(place: Point, can_drag: Bool) {
  @latest = match aim.spot_at(game.scene, place) {
    some(spot) => if can_drag { :held(spot, [place]) } else { :click(spot) }
    none => if can_drag { :drag(place, none) } else { :over }
  }
}

pub fn move_to(place: Point) {
  match @latest {
    :held(spot, path) if path.last() != place => {
      is_on_spot = aim.spot_at(game.scene, place) == spot
      if is_on_spot {
        @latest = :held(spot, path + [place])
      } else {
        drag_along(path + [place], none)
      }
    }
    :drag(reached, own_move) if reached != place => drag_along([reached, place], own_move)
    else => {}
  }
}

fn drag_along(path: [Point], own_move: Int?) {
  crossed = aim.spots_along(game.puzzle.plain, path)
  @latest = :drag(path[path.size - 1], game.drag_over(crossed, own_move))
}

pub fn release() {
  @latest = if target() is some(spot) { :click(spot) } else { :over }
}

// The spot that the press would mark as a click. It's none if the press has become a drag.
pub fn target() -> Spot? {
  match @latest {
    :held(spot, _) | :click(spot) => spot
    :drag(_, _) | :over => none
  }
}
