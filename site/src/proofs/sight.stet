// Lemmas that turn a count of spots into a count along sight lines.
part of sight

proof fn nearer_stands_between(eye: Spot, near: Spot, far: Spot) {
  claim stands_between(eye, near, far)
    == (near != far
      and share_a_line(eye, near, far)
      and near.offset_from(eye).paces() <= far.offset_from(eye).paces())

  offset.lines_have_no_ties(near.offset_from(eye), far.offset_from(eye))
  prove offset.blocks(near.offset_from(eye), far.offset_from(eye)) == stands_between(eye, near, far)
}

proof fn any_spot_gives_its_line(eye: Spot) {
  claim every front: Spot, a: Spot, b: Spot {
    if share_a_line(eye, front, a) { share_a_line(eye, front, b) == share_a_line(eye, a, b) }
  } by {
    offset.lines_never_meet(front.offset_from(eye), a.offset_from(eye), b.offset_from(eye))
    offset.lines_never_meet(a.offset_from(eye), front.offset_from(eye), b.offset_from(eye))
  }
}

// Counting line by line counts each spot once.
pub proof fn lines_add_up(eye: Spot, spots: [Spot], lines: [List<Spot>], counts: fn(Spot) -> Bool) {
  require are_apart(spots), are_the_lines(eye, spots, lines)
  claim lines.sum(line => line.count(counts)) == spots.count(counts)

  prove every line in lines {
    line.count(counts) == spots.sum(spot => Int(line.has(spot) and counts(spot)))
  } by {
    count_among(spots, line, counts)
  }

  sum_by_rows_or_columns(
    lines,
    spots,
    (line, spot) => Int(line.has(spot) and counts(spot)),
    line => line.count(counts),
    spot => Int(counts(spot)),
  )
}

pub proof fn count_among(spots: [Spot], line: [Spot], counts: fn(Spot) -> Bool) {
  require are_apart(spots), are_apart(line), every spot in line { spots.has(spot) }
  claim spots.count(spot => line.has(spot) and counts(spot)) == line.count(counts)

  last = line.last() else return
  rest = line[..line.size - 1]
  count_among(spots, rest, counts)
  at = spots.find(last) else return
  count_differs_at(
    spots,
    at,
    spot => line.has(spot) and counts(spot),
    spot => rest.has(spot) and counts(spot),
  )
}

// A child is hidden by just those who come before them on their own line.
proof fn cover_is_earlier(eye: Spot, spots: [Spot], line: [Spot], at: Int, other: Spot) {
  require is_a_line(eye, spots, line), 0 <= at < line.size, spots.has(other)
  claim stands_between(eye, other, line[at]) == line[..at].has(other)

  nearer_stands_between(eye, other, line[at])
  nearer_stands_between(eye, line[at], other)
  prove line.has(other) == share_a_line(eye, line[at], other)
  offset.lines_have_no_ties(other.offset_from(eye), line[at].offset_from(eye))
}

proof fn first_on_line_is_seen(eye: Spot, spots: [Spot], line: [Spot], children: [Spot]) {
  require is_a_line(eye, spots, line), every child in children { spots.has(child) }
  claim line.count(spot => children.has(spot) and not is_covered(eye, spot, children))
    == Int(line.any(spot => children.has(spot)))

  prove every at in 0..line.size {
    every other in children {
      stands_between(eye, other, line[at]) == line[..at].has(other)
    }
  } by {
    cover_is_earlier(eye, spots, line, at, other)
  }

  front = line.find_where(spot => children.has(spot)) else return
  count_differs_at(
    line,
    front,
    spot => children.has(spot) and not is_covered(eye, spot, children),
    _ => false,
  )
}

// A seeker sees as many children as there are occupied sight lines.
pub proof fn sees_one_on_each_line(
  eye: Spot,
  spots: [Spot],
  lines: [List<Spot>],
  is_child: fn(Spot) -> Bool,
) {
  require are_apart(spots), are_the_lines(eye, spots, lines)
  claim in_view(eye, spots.filter(is_child)) == lines.count(line => line.any(is_child))

  children = spots.filter(is_child)
  lines_add_up(
    eye,
    spots,
    lines,
    spot => children.has(spot) and not is_covered(eye, spot, children),
  )
  prove every line in lines {
    line.count(spot => children.has(spot) and not is_covered(eye, spot, children))
      == Int(line.any(is_child))
  } by {
    first_on_line_is_seen(eye, spots, line, children)
  }
}

// The first child on a line is seen, and hides the others on it and nobody else.
pub proof fn front_hides_the_rest(
  eye: Spot,
  spots: [Spot],
  line: [Spot],
  is_child: fn(Spot) -> Bool,
) {
  require are_apart(spots), is_a_line(eye, spots, line)

  spec children = spots.filter(is_child)
  spec queue = line.filter(is_child)
  claim every child in queue {
    children.has(child) and is_covered(eye, child, children) == (child != queue[0])
  }

  claim if queue.size > 0 {
    children.count(child => stands_between(eye, queue[0], child)) == queue.size - 1
  }

  front = queue.first() else return
  filter_is(spots, is_child)
  filter_is(line, is_child)
  prove is_nearest_first(eye, queue)
  prove is_a_line(eye, children, queue)
  prove every other in children { not stands_between(eye, other, front) } by {
    cover_is_earlier(eye, children, queue, 0, other)
  }

  behind = queue[1..]
  prove every child in children { stands_between(eye, front, child) == behind.has(child) } by {
    nearer_stands_between(eye, front, child)
    prove queue.has(child) == share_a_line(eye, front, child)
  }

  prove are_apart(children)
  prove is_nearest_first(eye, behind)
  prove are_apart(behind)
  count_among(children, behind, _ => true)
  count_same(
    children,
    child => stands_between(eye, front, child),
    child => behind.has(child) and true,
  )
}
