import ./search { all_answers }
import ./solver

test "a search of every arrangement finds just one answer" {
  set_time_limit(2m)
  level = each(levels)
  given = level.puzzle()
  expect all_answers(given) == [given.plain.spots.filter(spot => given.peek(spot))]
}

test "no level needs a guess, and the first twelve need no supposing" {
  index = each(0..levels.size)
  refutations = if index < 12 { 0 } else { 2 }
  expect solver.solve(levels[index].puzzle(), refutations).blanks_left == 0
}

test "every level has its own title, and numbers some of its rows but not all" {
  expect Set.of(levels.map(level => level.title)).size == levels.size
  for level in levels {
    counts = level.puzzle().row_counts
    expect counts.any(count => count is none) and counts.any(count => count is not none)
  }
}
