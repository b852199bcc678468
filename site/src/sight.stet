// Who can see whom on the plain.
import ./counting
import ./offset { Offset, widest_plain }

part proofs/sight

pub type Coordinate = Int where 0 <= it < widest_plain

// A grid point. Row 0 is at the top.
pub data Spot { column: Coordinate, row: Coordinate }

pub fn Spot.offset_from(self, eye: Spot) -> Offset {
  Offset { across: @column - eye.column, down: @row - eye.row }
}

pub spec fn stands_between(eye: Spot, near: Spot, far: Spot) -> Bool {
  offset.is_on_the_way(near.offset_from(eye), far.offset_from(eye))
}

pub spec fn are_apart(spots: [Spot]) -> Bool {
  every later in 0..spots.size {
    every earlier in 0..later { spots[earlier] != spots[later] }
  }
}

pub spec fn is_covered(eye: Spot, child: Spot, children: [Spot]) -> Bool {
  any other in children { stands_between(eye, other, child) }
}

// How many of the children a seeker at `eye` sees.
pub spec fn in_view(eye: Spot, children: [Spot]) -> Int {
  children.count(child => not is_covered(eye, child, children))
}

pub fn share_a_line(eye: Spot, a: Spot, b: Spot) -> Bool {
  offset.are_in_line(a.offset_from(eye), b.offset_from(eye))
}

pub fn is_hidden(eye: Spot, child: Spot, children: [Spot]) -> Bool {
  claim result == is_covered(eye, child, children)

  children.any(other => offset.blocks(other.offset_from(eye), child.offset_from(eye)))
}

// The children that a seeker at `eye` can see.
pub fn seen_from(eye: Spot, children: [Spot]) -> List<Spot> {
  claim every child in result { children.has(child) }
  claim every child in children { result.has(child) == not is_covered(eye, child, children) }

  children.filter(child => not is_hidden(eye, child, children))
}

// However many children stand along a sight line, exactly one of them is seen.
pub proof fn each_occupied_line_counts_once(eye: Spot, children: [Spot], child: Spot) {
  require are_apart(children), children.has(child), child != eye
  claim seen_from(eye, children).count(seen => share_a_line(eye, seen, child)) == 1

  // The one who's seen is the nearest on the line.
  line = children.filter(other => share_a_line(eye, other, child))
  prove line.has(child)
  front = line.min_by(other => other.offset_from(eye).paces()) else return
  spec to_child = child.offset_from(eye)
  spec to_front = front.offset_from(eye)
  prove every other in children { not offset.blocks(other.offset_from(eye), to_front) } by {
    offset.lines_never_meet(to_front, other.offset_from(eye), to_child)
  }

  prove every other in children {
    if share_a_line(eye, other, child) and other != front { is_hidden(eye, other, children) }
  } by {
    offset.lines_never_meet(to_child, to_front, other.offset_from(eye))
    offset.lines_have_no_ties(to_front, other.offset_from(eye))
  }

  seen = seen_from(eye, children)
  prove are_apart(seen)
  at = seen.find(front) else return
  count_differs_at(seen, at, other => share_a_line(eye, other, child), _ => false)
}

// Each spot of the line stands between the eye and all those that come after it.
pub spec fn is_nearest_first(eye: Spot, line: [Spot]) -> Bool {
  every later in 0..line.size {
    every earlier in 0..later { stands_between(eye, line[earlier], line[later]) }
  }
}

// The line's spots are all exactly in line, no other of `spots` is, and the nearest comes first.
pub spec fn is_a_line(eye: Spot, spots: [Spot], line: [Spot]) -> Bool {
  line.size > 0 and is_nearest_first(eye, line) and every a in line {
    spots.has(a) and every b in spots { line.has(b) == share_a_line(eye, a, b) }
  }
}

// These are the sight lines from `eye`, and no spot is left out or counted twice.
pub spec fn are_the_lines(eye: Spot, spots: [Spot], lines: [List<Spot>]) -> Bool {
  (every line in lines { is_a_line(eye, spots, line) })
    and every spot in spots { lines.count(line => line.has(spot)) == 1 }
}

// Sorts `spots` into the sight lines from `eye`.
pub fn lines_from(eye: Spot, spots: [Spot]) -> List<List<Spot>> {
  proved require are_apart(spots) and not spots.has(eye)
  claim are_the_lines(eye, spots, result)

  fronts = seen_from(eye, spots)
  lines = fronts.map(front => line_through(eye, front, spots))
  prove every spot in spots { lines.count(line => line.has(spot)) == 1 } by {
    each_occupied_line_counts_once(eye, spots, spot)
    counting.counts_match(
      lines,
      line => line.has(spot),
      fronts,
      front => share_a_line(eye, front, spot),
    )
  }

  lines
}

fn line_through(eye: Spot, front: Spot, spots: [Spot]) -> List<Spot> {
  claim every spot: Spot {
    result.has(spot) == (spots.has(spot) and share_a_line(eye, front, spot))
  }

  claim if are_apart(spots) and spots.has(front) and front != eye { is_a_line(eye, spots, result) }

  unsorted = spots.filter(spot => share_a_line(eye, front, spot))
  line = unsorted.sorted_by(spot => spot.offset_from(eye).paces())
  proof any_spot_gives_its_line(eye)
  prove if are_apart(spots) { are_apart(line) }
  prove if are_apart(spots) { is_nearest_first(eye, line) } by {
    prove every later in 0..line.size {
      every earlier in 0..later { stands_between(eye, line[earlier], line[later]) }
    } by {
      nearer_stands_between(eye, line[earlier], line[later])
    }
  }

  prove if spots.has(front) and front != eye { line.has(front) }
  line
}
