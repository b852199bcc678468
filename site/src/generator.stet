// Makes new puzzles. It scatters the children, and then moves one at a time, keeping the moves that
// let the solver get further.
import random { Rng }
import ./plain { Plain, Width }
import ./puzzle { Puzzle }
import ./sight { Spot }
import ./solver

pub table Recipe | width: Width | seekers: Int | children: Int | refutations: Int
    | fewest_moves: Int {
  small  | 5 | 3 | 7  | 0 | 6
  medium | 6 | 4 | 10 | 1 | 8
  large  | 7 | 5 | 15 | 2 | 8
}

// The recipe for a puzzle that's about this wide.
pub fn recipe_like(width: Width) -> Recipe {
  Recipe.all.first_where(recipe => recipe.width >= width) else :large
}

// A search that hasn't succeeded after this many moves seldom does.
const patience = 2000

// One child too many in a row is as bad as this many spots that the solver can't settle.
const lopsided_penalty = 12

// Returns a puzzle that the solver can finish, or none if this search led nowhere.
pub fn attempt(recipe: Recipe, edit rng: Rng) -> Puzzle? {
  claim if result is some(made) { made.has_one_answer() }

  ground = Frozen.of(any_plain(recipe, edit rng))
  children = try line_up(ground, recipe.children, edit rng)
  made = with_fewest_counts(ground, children, recipe.refutations, edit rng)

  // The search only proposes a puzzle, and this decides.
  solved = solver.solve(made, recipe.refutations)
  if solved.blanks_left > 0 or solved.moves.size < recipe.fewest_moves { return none }
  made
}

fn any_plain(recipe: Recipe, edit rng: Rng) -> Plain {
  loop {
    posts = rng.sample(plain.grid(recipe.width), recipe.seekers)
    if Plain.of(recipe.width, posts) is some(ground) { return ground }
  }
}

// Looks for places from which the solver can find everyone, when every row gives its count.
fn line_up(ground: Frozen<Plain>, count: Int, edit rng: Rng) -> List<Spot>? {
  // The children stand on the first `count` of these.
  var spots = rng.sample(ground.spots, ground.spots.size)
  var best = Int.max_value()
  for _ in 0..patience {
    (child, gap) = (rng.below(count), rng.between(count, spots.size - 1))
    spots.swap(child, gap)
    made = Puzzle(ground, spots[..count], all_rows(ground))
    flaws = solver.solve(made, 0).blanks_left + lopsided_penalty * lopsidedness(made)
    if flaws == 0 { return spots[..count] }

    // The seekers' counts show the way while the solver can't yet make a start. Now and then a
    // slightly worse move is kept, to get out of a rut.
    cost = 2 * flaws + made.sightings.sum() + 2 * (made.sightings.min() else 0)
    if cost - rng.below(3) <= best { best = cost } else { spots.swap(child, gap) }
  }

  none
}

fn all_rows(ground: Plain) -> List<Int> { List.filled_by(ground.width, row => row) }

// Left to itself, the search packs everyone into a few rows, which makes a dull puzzle.
fn lopsidedness(made: Puzzle) -> Int {
  fair_share = made.plain.width.ceil_div(2)
  counts = made.row_counts.filter_map(count => count)
  counts.sum(count => max(count - fair_share, 0)) + max(counts.count(count => count == 0) - 1, 0)
}

// Rubs out each row's count that the solver can do without, though it always leaves one.
fn with_fewest_counts(
  ground: Frozen<Plain>,
  children: [Spot],
  refutations: Int,
  edit rng: Rng,
) -> Puzzle {
  var rows = all_rows(ground)
  for row in rng.sample(rows, rows.size) {
    fewer = rows.filter(other => other != row)
    if fewer.is_empty() { break }
    if solver.solve(Puzzle(ground, children, fewer), refutations).blanks_left == 0 { rows = fewer }
  }

  Puzzle(ground, children, rows)
}
