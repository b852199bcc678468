import ./helpers { puzzle_of, spots }

fn sample() -> Puzzle { puzzle_of(["S o o o 3", ". o . .", ". . o .", ". S . . 0"]) }

test "the clues are read off the answer" {
  expect sample().total == 5
  expect sample().sightings == [2, 4]
  expect sample().row_counts == [some(3), none, none, some(0)]
}

test "a win needs the total, every seeker and every numbered row" {
  expect sample().is_solved_by(spots("A2 A3 A4 B2 C3"))

  // Each of these breaks just one clue: the total, the first seeker, the second, and the last row.
  expect not sample().is_solved_by(spots("A2 A3 A4 C3"))
  expect not sample().is_solved_by(spots("A2 A3 A4 B2 B1"))
  expect not sample().is_solved_by(spots("A2 A3 A4 B1 C1"))
  expect not sample().is_solved_by(spots("A2 A3 A4 B2 D4"))
}
