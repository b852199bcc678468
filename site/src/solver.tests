import ./helpers { puzzle_of }

test "a puzzle with two answers isn't finished" {
  expect solve(puzzle_of(["S o o", ". . .", ". . ."]), 9).blanks_left > 0
}

test "a refutation gets past the point where single clues run out" {
  given = puzzle_of([". . S . .", ". . o . .", "S o o o . 3", ". . o S .", "o . o . o"])
  expect solve(given, 0).blanks_left > 0

  attempt = solve(given, 1)
  expect attempt.blanks_left == 0
  expect attempt.moves.count(move => move is :refutation(_)) == 1
  for move in attempt.moves {
    expect move.spots().all(spot => given.peek(spot) == (move.mark() == :child))
  }
}
