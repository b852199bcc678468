// Who can see whom on the plain.
import ./offset { Offset, widest_plain }

pub type Coordinate = Int where 0 <= it < widest_plain

// A grid point. Row 0 is at the top.
pub data Spot { column: Coordinate, row: Coordinate }

pub fn Spot.offset_from(self, eye: Spot) -> Offset {
  Offset { across: @column - eye.column, down: @row - eye.row }
}

pub spec fn stands_between(eye: Spot, near: Spot, far: Spot) -> Bool {
  offset.is_on_the_way(near.offset_from(eye), far.offset_from(eye))
}

pub spec fn are_apart(spots: [Spot]) -> Bool {
  every later in 0..spots.size {
    every earlier in 0..later { spots[earlier] != spots[later] }
  }
}

pub fn share_a_line(eye: Spot, a: Spot, b: Spot) -> Bool {
  offset.are_in_line(a.offset_from(eye), b.offset_from(eye))
}

pub fn is_hidden(eye: Spot, child: Spot, children: [Spot]) -> Bool {
  claim result == any other in children { stands_between(eye, other, child) }

  children.any(other => offset.blocks(other.offset_from(eye), child.offset_from(eye)))
}

// The children that a seeker at `eye` can see.
pub fn seen_from(eye: Spot, children: [Spot]) -> List<Spot> {
  claim every child in result { children.has(child) }
  claim every child in children {
    result.has(child) == not any other in children { stands_between(eye, other, child) }
  }

  children.filter(child => not is_hidden(eye, child, children))
}

// However many children stand along a sight line, exactly one of them is seen.
pub proof fn each_occupied_line_counts_once(eye: Spot, children: [Spot], child: Spot) {
  require are_apart(children), children.has(child), child != eye
  claim seen_from(eye, children).count(seen => share_a_line(eye, seen, child)) == 1

  // The one who's seen is the nearest on the line.
  line = children.filter(other => share_a_line(eye, other, child))
  prove line.has(child)
  front = line.min_by(other => other.offset_from(eye).paces()) else return
  spec to_child = child.offset_from(eye)
  spec to_front = front.offset_from(eye)
  prove every other in children { not offset.blocks(other.offset_from(eye), to_front) } by {
    offset.lines_never_meet(to_front, other.offset_from(eye), to_child)
  }

  prove every other in children {
    if share_a_line(eye, other, child) and other != front { is_hidden(eye, other, children) }
  } by {
    offset.lines_never_meet(to_child, to_front, other.offset_from(eye))
    offset.lines_have_no_ties(to_front, other.offset_from(eye))
  }

  seen = seen_from(eye, children)
  prove are_apart(seen)
  at = seen.find(front) else return
  count_differs_at(seen, at, other => share_a_line(eye, other, child), _ => false)
}

// Sorts `spots` into the sight lines from `eye`, each with its nearest spot first.
pub fn lines_from(eye: Spot, spots: [Spot]) -> List<List<Spot>> {
  // No spot is left out or counted twice.
  claim every spot in spots {
    if are_apart(spots) and spot != eye { result.count(line => line.has(spot)) == 1 }
  } by {
    each_occupied_line_counts_once(eye, spots, spot)
  }

  // The spots of a line are all exactly in line, and no other spot is in line with them.
  claim every line in result {
    every a in line {
      every b in spots { line.has(b) == share_a_line(eye, a, b) }
    }
  }

  proof any_spot_gives_its_line(eye)
  seen_from(eye, spots).map(front => line_through(eye, front, spots))
}

fn line_through(eye: Spot, front: Spot, spots: [Spot]) -> List<Spot> {
  claim every spot: Spot {
    result.has(spot) == (spots.has(spot) and share_a_line(eye, front, spot))
  }

  line = spots.filter(spot => share_a_line(eye, front, spot))
  line.sorted_by(spot => spot.offset_from(eye).paces())
}

proof fn any_spot_gives_its_line(eye: Spot) {
  claim every front: Spot, a: Spot, b: Spot {
    if share_a_line(eye, front, a) { share_a_line(eye, front, b) == share_a_line(eye, a, b) }
  } by {
    offset.lines_never_meet(front.offset_from(eye), a.offset_from(eye), b.offset_from(eye))
    offset.lines_never_meet(a.offset_from(eye), front.offset_from(eye), b.offset_from(eye))
  }
}
