// What the player has pencilled in.
import json { Json }
import ./offset { widest_plain }
import ./plain { Plain }
import ./sight { Spot }

pub type Mark = blank | child | nobody
pub Mark is Json

const point_count = widest_plain * widest_plain

// There's a mark for every point of the widest plain, so that any Spot has one.
pub type Marks { points: List<Mark> } where points.size == point_count
pub Marks is Json

pub fn Marks.new() -> Marks { Marks { points: List.filled(point_count, Mark.blank) } }

fn position(spot: Spot) -> Int { spot.row * widest_plain + spot.column }

pub fn Marks.at(self, spot: Spot) -> Mark { @points[position(spot)] }

pub fn Marks.set(edit self, spot: Spot, mark: Mark) {
  claim every other: Spot {
    @at(other) == if other == spot { mark } else { old @at(other) }
  }

  @points[position(spot)] = mark
}

pub fn Marks.set_all(edit self, spots: [Spot], mark: Mark) {
  claim every other: Spot {
    @at(other) == if spots.has(other) { mark } else { old @at(other) }
  }

  for spot in spots { @set(spot, mark) }
}

pub fn Marks.painted(take self, spots: [Spot], mark: Mark) -> Marks {
  @set_all(spots, mark)
  self
}

pub fn Marks.count(self, spots: [Spot], mark: Mark) -> Size {
  spots.count(spot => @at(spot) == mark)
}

pub fn Marks.blanks(self, spots: [Spot]) -> List<Spot> { spots.filter(spot => @at(spot) == :blank) }

// Whatever was saved, no child is counted twice, on a seeker's spot or off the plain.
pub fn Marks.children(self, ground: Plain) -> List<Spot> {
  claim sight.are_apart(result)
  claim every spot: Spot {
    result.has(spot) == (ground.spots.has(spot) and @at(spot) == :child)
  }

  ground.spots.filter(spot => @at(spot) == :child)
}
