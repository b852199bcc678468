import random
import ./generator { Recipe }
import ./helpers { any_puzzle, fresh_puzzle, puzzle_of }

fn as_fresh(made: Puzzle) -> Level { Level { title: fresh_title, chart: chart.write(made) } }

// With its #, it takes at most 100 characters, and none is one that an address would escape.
fn expect_round_trip(level: Level) {
  text = write(level)
  expect read(text) == level
  expect text.size < 100 and text.bytes.all(c => c is 'a'..='z' | 'A'..='Z' | '0'..='9' | '-' | '_')
}

test "each of the book's puzzles comes back as itself, and as a fresh one if it's sent as one" {
  level = each(book.levels)
  expect_round_trip(level)
  expect_round_trip(as_fresh(level.puzzle()))
}

test "a fresh puzzle of each size comes back with the same clues and the same answer" {
  set_time_limit(2m)
  (recipe, seed) = (each(Recipe.all), each(0..3))
  var rng = random.new(seed)
  made = fresh_puzzle(recipe, edit rng)
  expect_round_trip(as_fresh(made))
  expect read(write(as_fresh(made)))?.puzzle() == made
}

test "any puzzle comes back if the solver can finish it, and otherwise is refused" (seed: u32) {
  var rng = random.new(seed)
  made = any_puzzle(rng.between(2, 7), 44, edit rng)
  expect unpack(pack(made)) == made
  expect read(write(as_fresh(made))) == Level.of(fresh_title, chart.write(made))
}

test "a puzzle with two answers is refused" {
  expect read(write(as_fresh(puzzle_of(["S o o", ". . .", ". . ."])))) is none
}

// The fresh ones were worked out apart from this code.
test "links that have been sent still open" {
  expect read("just-suppose")?.title == "Just suppose"
  expect read("knights-move")?.title == "Knight’s move"
  expect read("fresh-BAEBAAABAAAAAAIECAAAAKAMzag") == as_fresh(book.levels[0].puzzle())
  expect read("fresh-ByECEAAAASAEMA4uEioAEkyHq2s") == as_fresh(book.levels[17].puzzle())
}

test "a link that's cut short, or has more on its end, is refused" {
  level = each(book.levels)
  for text in [write(level), write(as_fresh(level.puzzle()))] {
    for size in 0..text.size { expect read(text.first_bytes(size)) is none }
    for extra in ["A", "AAAA", "=", ".", " "] { expect read(text + extra) is none }
  }
}

test "a fresh puzzle's link with one letter wrong is refused" {
  set_time_limit(2m)
  text = write(as_fresh(book.levels[0].puzzle()))
  for at in 0..text.size {
    for letter in "ABCDEFGHIJKLMNOPQRSTUVWXYZabcdefghijklmnopqrstuvwxyz0123456789-_".chars {
      slipped = "{text[..at]}{letter}{text[at + 1..]}"
      expect slipped == text or read(slipped) is none
    }
  }
}

test "no text makes the reader panic" (text: Text, width: Width, bytes: List<u8>) {
  _ = read(text)
  _ = read("fresh-{text}")
  _ = read("fresh-{codec.base64_url([u8(width)].list() + bytes)}")
}
