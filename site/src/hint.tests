import random
import ./book
import ./generator { Recipe }
import ./helpers { any_marks, fresh_puzzle, marked, puzzle_of, spots }

fn words_for(lines: [Str], children: Str = "", nobody: Str = "") -> Text {
  about(puzzle_of(lines), marked(children, nobody: nobody))?.words else ""
}

test "wrong marks come before anything else" {
  lines = ["S o o 2", ". o .", ". . o"]
  expect words_for(lines, children: "A2 B1") == "The mark at B1 is wrong."
  expect words_for(lines, children: "C1", nobody: "B2 B3") == "The marks at B2 and C1 are wrong."
}

test "hints about rows give the row's own figures" {
  lines = ["S o . 1", "o o .", "o . . 1"]
  expect words_for(lines, children: "C1") == "Row C already has its 1. So C2 and C3 are empty."
  expect words_for(lines, nobody: "A3")
    == "Row A holds 1, and has no spot to spare. So a child stands at A2."
  expect words_for(["S o . 1", "o o o", "o . . 1"])
    == "The rows with no number hold 3 of the 5 children, and have no spot to spare. So children stand at B1, B2 and B3."
}

test "a hint counts a line once, however many are on it" {
  expect words_for(["S o o .", ". o . .", ". . o .", ". . . ."], children: "A2 A3 B2")
    .starts_with("Ada sees 2, and that many sight lines are occupied.")
  expect words_for(["S o o .", ". o . .", ". . . o", ". . . ."], children: "A2 A3")
    == "Ada sees all but 1, and that many are hidden already. Nobody else can join an occupied sight line. So A4 is empty."
}

test "a hint says when a row's count shortens a line" {
  expect words_for(["S . o . 1", "o o . .", "o . o .", "o . . o"])
    .starts_with("Ada sees only 3, so all 7 must fit on 3 sight lines, with just 1 in row A.")
}

// Dev, at F5, sees 3 of the 10. With a child on the line D4 B3, the other two lines have to be the
// column and the diagonal, which hold four each. That leaves none for row F, which needs three.
test "a hint that supposes something says what, and shows what would follow" {
  given = book.levels[13].puzzle()
  var known = Marks()
  while about(given, known) is some(next) and next.imagined == Marks() {
    known.set_all(next.spots, next.mark)
  }

  found = about(given, known) else panic("there's no hint")
  expect found.words
    == "Suppose a child stood at B3. The marks in blue would follow from Dev’s count, and then row F would have too few spots left. So B3 is empty."
  expect found.imagined.children(given.plain) == spots("B3")
  expect found.imagined.count(spots("F1 F2 F3 F4"), :nobody) == 4
}

test "a hint looks from the spot of the seeker whose count settles it, and from nobody else's" {
  given = each(book.levels).puzzle()
  var known = Marks()
  while about(given, known) is some(next) {
    // A hint that supposes something may name several on the way to the one that matters.
    (first, last) = next.words.cut_text("and then")
    named =
      ["Ada", "Bo", "Cleo", "Dev", "Esme"].find_where(name => (last else first).contains(name))
    expect next.seeker == named
    known.set_all(next.spots, next.mark)
  }
}

// Follows a trial's hints, and returns whether they break a clue.
fn do_hints_break(given: Puzzle, start: Marks) -> Bool {
  var known = copy start
  while deduction.first_broken(given, known) is none {
    next = in_trial(given, known)
    if next.spots.is_empty() { return false }
    known.set_all(next.spots, next.mark)
  }

  true
}

test "trying what one of the book's eight hints supposes leads to a broken clue" {
  var supposing = 0
  for level in book.levels {
    given = level.puzzle()
    var known = Marks()
    while about(given, known) is some(next) {
      expect (next.supposition() is not none) == next.words.starts_with("Suppose")
      if next.supposition() is some((spot, mark)) {
        supposing += 1
        expect mark != next.mark and do_hints_break(given, known.painted([spot], mark))
      }

      known.set_all(next.spots, next.mark)
    }
  }

  expect supposing == 8
}

test "a trial's hints, from any marks at all, break no clue unless a mark was wrong" (seed: u32) {
  var rng = random.new(seed)
  given = book.levels[rng.below(book.levels.size)].puzzle()
  known = any_marks(given, rng.below(12), 0.2, edit rng)
  expect not do_hints_break(given, known) or not mistakes(given, known).is_empty()
}

fn expect_hints_to_win(given: Puzzle, start: Marks) {
  var known = copy start
  for _ in 0..=given.plain.spots.size {
    if given.is_solved_by(known.children(given.plain)) { return }
    next = about(given, known) else panic("the hints ran out")
    expect next.still_applies(known)
    known.set_all(next.spots, next.mark)
    expect mistakes(given, known).is_empty() and not next.still_applies(known)
  }

  panic("the hints went round in circles")
}

test "from any marks at all, hints lead to the win and never make a mistake" (seed: u16) {
  var rng = random.new(seed)
  given = book.levels[rng.below(book.levels.size)].puzzle()
  expect_hints_to_win(given, any_marks(given, rng.below(8), 0.2, edit rng))
}

test "so they do on fresh puzzles of each size, however much has been marked" {
  set_time_limit(3m)
  (recipe, puzzles) = each((Recipe.small, 20), (Recipe.medium, 6), (Recipe.large, 2))
  var rng = random.new(puzzles)
  for _ in 0..puzzles {
    given = fresh_puzzle(recipe, edit rng)
    for count in 0..=given.plain.spots.size {
      expect_hints_to_win(given, any_marks(given, count, 0.2, edit rng))
    }
  }
}
