import random
import ./helpers { any_puzzle, marked, puzzle_of, spots }
import ./search { all_answers }
import ./plain { Plain }

fn step(clue: Clue, rule: Rule, names: Str) -> Step { Step { clue, rule, spots: spots(names) } }

// The seeker sees two of the five, and has three lines with room for three.
fn crowded() -> Puzzle { puzzle_of(["S o o o", ". o . .", ". . o .", ". . . ."]) }

// The seeker sees all three.
fn scattered() -> Puzzle { puzzle_of(["S o .", ". . o", ". o ."]) }

test "a numbered row is settled when it's full, or needs every spot" {
  given = puzzle_of(["S o . 1", ". . .", "o . o 2"])
  expect next_step(given, marked("A2")) == step(:row(0), :rows_full, "A3")
  expect next_step(given, marked("", nobody: "C2")) == step(:row(2), :rows_need_all, "C1 C3")
}

test "the total settles the rows that have no number" {
  given = puzzle_of(["S o . 1", ". . .", "o . o 2"])
  expect next_step(given, Marks()) == step(:other_rows, :rows_full, "B1 B2 B3")
}

test "a seeker who sees few rules out the short lines" {
  expect next_step(crowded(), Marks()) == step(:seeker(0), :line_too_short, "B3 B4 C2 C4 D2 D3")
}

test "two children on one line use up just one of a seeker's lines" {
  expect next_step(crowded(), marked("A2 A4"))?.rule == :line_too_short
  expect next_step(crowded(), marked("A2 B2"))?.rule == :sees_enough
}

test "a seeker who sees everyone allows nobody in front of a child, or behind one" {
  expect next_step(scattered(), marked("A2")) == step(:seeker(0), :none_can_hide, "A3")
  expect next_step(scattered(), marked("A3")) == step(:seeker(0), :none_can_hide, "A2")
}

test "a line with two open spots counts as one line" {
  found = next_step(scattered(), marked("", nobody: "B1 C1 B2 C3"))
  expect found == step(:seeker(0), :needs_all_lines, "B3 C2")
}

test "with no room to spare, the lines are packed" {
  found = next_step(crowded(), marked("A2 B2", nobody: "B1 C1 D1 B3 B4 C2 C4 D2 D3"))
  expect found is none
  given = puzzle_of(["S o o", "o . .", ". . ."])
  expect next_step(given, marked("A2", nobody: "C1 C3")) == step(:seeker(0), :lines_packed, "A3")
}

test "a clue that can't come true is a conflict" {
  expect next_step(crowded(), marked("A2 B2 B1")) fails Conflict {
    clue: :seeker(0),
    fault: :too_many,
  }

  expect next_step(crowded(), marked("B3")) fails Conflict { fault: :too_little_cover, .. }
  expect next_step(scattered(), marked("A2 A3")) fails Conflict { fault: :too_many_hidden, .. }
  expect next_step(scattered(), marked("", nobody: "B1 C1 B3 C2")) fails Conflict {
    fault: :too_few_lines,
    ..,
  }
}

fn any_small_puzzle(edit rng: random.Rng) -> Puzzle {
  loop {
    ground = Plain.of(4, rng.sample(plain.grid(4), 1 + rng.below(2))) else continue
    children = rng.sample(ground.spots, 2 + rng.below(6))
    return Puzzle(Frozen.of(ground), children, rng.sample([0, 1, 2, 3], rng.below(4)))
  }
}

fn expect_steps_match_search(given: Puzzle, edit rng: random.Rng) {
  var known = Marks(), answers = all_answers(given)
  while rng.choice(known.blanks(given.plain.spots)) is some(guess) {
    found = next_step(given, known) catch _ {
      expect answers.is_empty()
      return
    }

    if found is some(next) {
      expect not next.spots.is_empty() and known.blanks(next.spots) == next.spots
      expect answers.all(
        answer => next.spots.all(spot => answer.has(spot) == (next.rule.mark == :child))
      )
      known.set_all(next.spots, next.rule.mark)
    } else {
      is_child = given.peek(guess) != rng.chance(0.1)
      known.set(guess, if is_child { :child } else { :nobody })
      answers.retain(answer => answer.has(guess) == is_child)
    }
  }
}

test "a step holds in every answer that fits the marks, and a conflict means that none fits" (
  seed: u32,
) {
  var rng = random.new(seed)
  expect_steps_match_search(any_small_puzzle(edit rng), edit rng)
}

// The widest plains have fewer children, so that the search for every answer stays short.
test "so it does on plains of every width, with up to five seekers" (seed: u32) {
  set_time_limit(2m)
  var rng = random.new(seed)
  for (width, most_children) in [(2, 3), (3, 7), (5, 8), (6, 6), (7, 5)] {
    expect_steps_match_search(any_puzzle(width, most_children, edit rng), edit rng)
  }
}
