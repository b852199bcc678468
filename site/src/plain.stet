// The ground that a puzzle is played on: a square of grid points, with seekers on some of them.
import ./offset { widest_plain }
import ./sight { Coordinate, Spot }

pub const most_seekers = 5

pub type Width = Int where 1 <= it <= widest_plain
pub type SeekerIndex = Int where 0 <= it < most_seekers

pub data Seeker { spot: Spot, lines: List<List<Spot>> }

pub type Plain {
  pub readonly width: Width,
  pub readonly seekers: List<Seeker>,
  // Where a child could stand, in reading order.
  pub readonly spots: List<Spot>,
}
  claim 1 <= @seekers.size <= most_seekers
  claim sight.are_apart(@spots)
  claim every seeker in @seekers { seeker.spot.column < @width and seeker.spot.row < @width }
  // A child could stand on every point of the square that has no seeker, and nowhere else.
  claim every spot: Spot {
    @spots.has(spot)
      == (spot.column < @width
        and spot.row < @width
        and @seekers.all(seeker => seeker.spot != spot))
  }
  claim every seeker in @seekers { sight.are_the_lines(seeker.spot, @spots, seeker.lines) }
  // No seeker is in another's way, so it never matters whether a seeker would be cover.
  claim every seeker in @seekers {
    every other in @seekers {
      every spot in @spots { not sight.stands_between(seeker.spot, other.spot, spot) }
    }
  }

// Returns none if the seekers are off the plain, share a spot, or stand in each other's way.
pub fn Plain.of(width: Width, posts: [Spot]) -> Plain? {
  claim if result is some(ground) {
    ground.width == width
      and ground.seekers.size == posts.size
      and every seeker in ground.seekers { posts.has(seeker.spot) }
  }

  if not (1 <= posts.size <= most_seekers) { return none }
  (taken, spots) =
    (grid(width).filter(spot => posts.has(spot)), grid(width).filter(spot => not posts.has(spot)))
  if taken.size != posts.size { return none }
  if taken.any(post => spots.any(spot => sight.is_hidden(post, spot, taken))) { return none }
  seekers = taken.map(spot => Seeker { spot, lines: sight.lines_from(spot, spots) })
  Plain { width, seekers, spots }
}

// Every point of a square, in reading order.
pub fn grid(width: Width) -> List<Spot> {
  claim sight.are_apart(result)
  claim every spot: Spot {
    result.has(spot) == (spot.column < width and spot.row < width)
  }

  points = List.filled_by(width * width, i => Spot { column: i % width, row: i / width })
  prove every spot: Spot {
    if spot.column < width and spot.row < width { points[spot.row * width + spot.column] == spot }
  }

  points
}

pub fn Plain.seeker_at(self, spot: Spot) -> SeekerIndex? {
  SeekerIndex.of(try @seekers.find_where(seeker => seeker.spot == spot))
}
