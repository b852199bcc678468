// Why a band's count of missing children is right in every answer.
part of deduction

// How many of these spots are blank now, and have a child in the answer.
spec fn newcomers(known: Marks, answer: [Spot], spots: [Spot]) -> Int {
  spots.count(spot => known.at(spot) == :blank and answer.has(spot))
}

spec fn is_numbered(given: Puzzle, row: Int) -> Bool { given.row_counts.get(row) is some(some(_)) }

spec fn is_under(given: Puzzle, clue: Clue, spot: Spot) -> Bool {
  clue == if is_numbered(given, spot.row) { :row(spot.row) } else { :other_rows }
}

// The clue says that its rows hold this many.
spec fn says(given: Puzzle, clue: Clue, wanted: Int) -> Bool {
  match clue {
    :row(row) =>
      0 <= row < given.row_counts.size and given.row_counts[row] is some(count) and count == wanted
    :other_rows => wanted == given.total - given.row_counts.sum(count => count else 0)
    :seeker(_) => false
  }
}

spec fn Band.is_true(self, given: Puzzle, known: Marks) -> Bool {
  identical(@spots, given.plain.spots.filter(spot => is_under(given, @clue, spot)))
    and every answer: List<Spot> {
      if given.could_end(known, answer) { @missing == newcomers(known, answer, @spots) }
    }
}

proof fn marked_and_new(given: Puzzle, known: Marks, answer: [Spot], spots: [Spot]) {
  require given.could_end(known, answer), every spot in spots { given.plain.spots.has(spot) }
  claim spots.count(spot => answer.has(spot))
    == known.count(spots, :child) + newcomers(known, answer, spots)

  counting.count_splits(
    spots,
    spot => answer.has(spot),
    spot => known.at(spot) == :child,
    spot => known.at(spot) == :blank and answer.has(spot),
  )
}

proof fn band_holds_its_count(given: Puzzle, answer: [Spot], clue: Clue, wanted: Int) {
  require given.is_answer(answer), says(given, clue, wanted)
  claim given.plain.spots
      .filter(spot => is_under(given, clue, spot))
      .count(spot => answer.has(spot))
    == wanted

  spots = given.plain.spots
  counting.count_of_filter(
    spots,
    spot => is_under(given, clue, spot),
    spot => answer.has(spot),
    spot => answer.has(spot) and is_under(given, clue, spot),
  )
  counting.count_of_filter(
    spots,
    spot => answer.has(spot),
    spot => is_under(given, clue, spot),
    spot => answer.has(spot) and is_under(given, clue, spot),
  )
  if clue is :row(row) {
    // A numbered row's count is a clue as it stands.
    count_same(answer, spot => is_under(given, clue, spot), spot => spot.row == row)
  } else {
    // The other rows hold whoever isn't in a numbered one.
    width = given.row_counts.size
    numbered_rows_add_up(given, answer, width)
    counting.count_splits(
      answer,
      _ => true,
      spot => is_under(given, clue, spot),
      spot => spot.row < width and is_numbered(given, spot.row),
    )
  }
}

proof fn numbered_rows_add_up(given: Puzzle, answer: [Spot], rows: Int) {
  require given.is_answer(answer), 0 <= rows <= given.row_counts.size
  claim given.row_counts[..rows].sum(count => count else 0)
    == answer.count(spot => spot.row < rows and is_numbered(given, spot.row))

  if rows == 0 { return }
  last = rows - 1
  numbered_rows_add_up(given, answer, last)
  if is_numbered(given, last) {
    counting.count_splits(
      answer,
      spot => spot.row < rows and is_numbered(given, spot.row),
      spot => spot.row < last and is_numbered(given, spot.row),
      spot => spot.row == last,
    )
  }
}
