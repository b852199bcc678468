// Lemmas that show that a link fixes its puzzle, and so all of that puzzle's clues.
part of link

proof fn counts_follow(a: Puzzle, b: Puzzle) {
  require are_alike(a, b)
  claim have_same_counts(a, b)

  (ours, theirs) = (a.own_answer(), b.own_answer())
  prove every spot: Spot { ours.has(spot) == theirs.has(spot) }
  order_is_not_counted(ours, theirs, _ => true, _ => true)
  prove every row in 0..a.plain.width {
    puzzle.in_row(row, ours) == puzzle.in_row(row, theirs)
  } by {
    order_is_not_counted(ours, theirs, child => child.row == row, child => child.row == row)
  }

  prove every eye: Spot { sight.in_view(eye, ours) == sight.in_view(eye, theirs) } by {
    order_is_not_counted(
      ours,
      theirs,
      child => not sight.is_covered(eye, child, ours),
      child => not sight.is_covered(eye, child, theirs),
    )
  }
}

proof fn order_is_not_counted(a: [Spot], b: [Spot], f: fn(Spot) -> Bool, g: fn(Spot) -> Bool) {
  require sight.are_apart(a), sight.are_apart(b)
  require every spot: Spot { a.has(spot) == b.has(spot) and f(spot) == g(spot) }
  claim a.count(f) == b.count(g)

  sight.count_among(a, b, g)
}

proof fn no_two_share_a_link(a: Puzzle, b: Puzzle) {
  claim if write_fresh(a) == write_fresh(b) { are_alike(a, b) }

  codec.base64_round_trip(with_checksum(pack(a)), codec.base64_url_safe)
  codec.base64_round_trip(with_checksum(pack(b)), codec.base64_url_safe)
}
