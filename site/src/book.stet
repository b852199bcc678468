// The puzzles that come with the page, roughly from the easiest to the hardest. Most are the
// generator's, picked by hand. chart.stet explains how they're written.
import ./chart
import ./puzzle { Puzzle }
import ./solver

// Progress is saved under a level's title, so a changed chart needs a new title.
pub data Level { key title: Text, tip: Text = "", chart: Text }

pub fn Level.puzzle(self) -> Puzzle { chart.read(@chart) else panic("a level's chart is wrong") }

fn is_solvable(level: Level) -> Bool {
  claim if result { level.puzzle().has_one_answer() }

  solver.solve(level.puzzle(), 2).blanks_left == 0
}

// A chart from outside the book, such as one that was saved, may be any text at all.
pub fn Level.of(title: Str, written: Str) -> Level? {
  claim if result is some(level) { level.puzzle().has_one_answer() }

  level = Level { title, chart: written }
  if chart.read(written) is not none and is_solvable(level) { level } else { none }
}

// The next puzzle after the open one that isn't solved yet, going round to the start if need be.
pub fn next_unsolved(all: [Level], open: Int, solved: [Text]) -> Level? {
  require 0 <= open < all.size
  claim if result is some(next) {
    next.title != all[open].title and not solved.has(next.title) and all.has(next)
  } else {
    every level in all { level.title == all[open].title or solved.has(level.title) }
  }

  (all[open..] + all[..open]).first_where(
    level => level.title != all[open].title and not solved.has(level.title)
  )
}

// The build runs the solver on every level, so a chart with two answers can't be released.
const are_all_solvable = levels.all(is_solvable)

pub proof fn every_level_has_one_answer() { claim are_all_solvable }

pub const levels: List<Level> = [
  Level {
    title: "Single file",
    tip: "Three children are hiding, and their only cover is each other. Ada sees just one, so all three are on one of her sight lines. Row A’s number says that it holds nobody. Click the spots where they stand.",
    chart: """
      S . . . 0
      . o . .
      . . o .
      S . . o
      """,
  },
  Level {
    title: "Two queues",
    tip: "Each sight line counts once, however many stand along it. Which two lines could hold four?",
    chart: """
      . . o .
      . . o .
      . . . . 0
      o o S .
      """,
  },
  Level {
    title: "Knight’s move",
    tip: "Sight lines go at any angle. Point at a spot to see which others are exactly in line with it.",
    chart: """
      S . . . .
      . . . . .
      . o . . . 1
      . . . . .
      S . o . S 1
      """,
  },
  Level {
    title: "Second opinion",
    tip: "Start with the seeker who sees the fewest. Then click the other, and look from there.",
    chart: """
      . o . .
      S o . .
      . o . . 1
      . S o o
      """,
  },
  Level {
    title: "Tight squeeze",
    tip: "Cross out the spots that must be empty, with the Empty tool. With a mouse, you can also right-click or drag.",
    chart: """
      . S o o
      . o . o
      . o . S 1
      . o . .
      """,
  },
  Level {
    title: "In plain sight",
    tip: "A seeker who sees everyone tells you that no two children share one of their lines.",
    chart: """
      . . . o .
      . . . o .
      . . . o . 1
      . S . o .
      o o o S .
      """,
  },
  Level {
    title: "Three’s a crowd",
    chart: """
      o o S . .
      . . o o S
      S . o . o
      . . o . .
      . . . . . 0
      """,
  },
  Level {
    title: "Counting to ten",
    chart: """
      . o . o .
      . S o o . 2
      o o . S . 2
      S . . o .
      . . . o . 1
      """,
  },
  Level {
    title: "Three corners",
    chart: """
      S o . o o 3
      . . o . . 1
      . o . . o 2
      . . . . .
      S o o o S 3
      """,
  },
  Level {
    title: "Bare ground",
    chart: """
      . . . o S .
      . . . o . o
      . . . o . .
      . . . o o S 2
      . . . . . . 0
      o o o S . .
      """,
  },
  Level {
    title: "Hold your breath",
    chart: """
      . . . . S .
      S o o . . o 3
      . o . . . .
      o . o . . .
      o . . o . S
      o . S . o .
      """,
  },
  Level {
    title: "The whole class",
    chart: """
      o . . o o .
      . o . . o .
      . . . . . S 0
      S . . o o o
      o o o . S . 3
      . . S . . o
      """,
  },
  Level {
    title: "Just suppose",
    tip: "One clue isn’t always enough. Press Suppose to try a mark. If a clue breaks, Rule it out. Or Keep or Drop the trial.",
    chart: """
      . . S . .
      . . o . .
      S o o o . 3
      . . o S .
      o . o . o
      """,
  },
  Level {
    title: "No peeking",
    chart: """
      . . . . S .
      . . . . o .
      . o . . o S 2
      . . o . o .
      S . . o o .
      o o . o S . 3
      """,
  },
  Level {
    title: "Wide open",
    chart: """
      o . . . o S .
      . . . . . . . 0
      o . o . . . S
      o o . . . . .
      S o . . o . o 3
      o . o . . . .
      o . S . o . .
      """,
  },
  Level {
    title: "Big sky",
    chart: """
      o S . . o . o
      . . . . o . .
      o . . . o . .
      S o o . o o S 4
      . . o . o . .
      . . . . . . . 0
      o . o . S . . 2
      """,
  },
  Level {
    title: "Ready or not",
    chart: """
      . . S . . o .
      . . . . . . .
      S . o . o . o
      . . o . . o .
      . S o o o . .
      . . o o . S . 2
      . . S o o o o
      """,
  },
  Level {
    title: "Nowhere to hide",
    chart: """
      . S . . o o . 2
      . o o o S . .
      . o o o . o .
      . o . . o . .
      S o . o . o .
      . . . . . S . 0
      . o S . o . .
      """,
  },
]
