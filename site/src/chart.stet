// A puzzle as text, which is how the book's puzzles are written and how a fresh one is saved:
//
//     S o o . 2
//     . . . .
//
// S is a seeker, o is a child and a dot is bare ground. A row that gives its count ends with it.
import ./plain { Plain, Width }
import ./puzzle { Puzzle }
import ./sight { Coordinate, Spot }

// Returns none if the text isn't a chart, or if one of its counts is wrong.
pub fn read(chart: Str) -> Puzzle? {
  lines = chart.lines()
  width = try Width.of(lines.size)
  var posts = List<Spot>(), children = List<Spot>(), numbered_rows = List<Int>()
  for row, line in lines {
    words = line.words().list()
    if words.size > width { numbered_rows.push(row) }
    for column in 0..width {
      spot = Spot { column, row }
      match try words.get(column) {
        "S" => posts.push(spot)
        "o" => children.push(spot)
        else => {}
      }
    }
  }

  found = Puzzle(Frozen.of(try Plain.of(width, posts)), children, numbered_rows)
  if write(found) == chart { found } else { none }
}

pub fn write(shown: Puzzle) -> Text {
  var lines = List<Text>()
  for row, count in shown.row_counts {
    var words = List.filled_by(shown.plain.width, column => symbol(shown, Spot { column, row }))
    if count is some(number) { words.push("{number}") }
    lines.push(words.join(" "))
  }

  lines.join("\n")
}

fn symbol(shown: Puzzle, spot: Spot) -> Text {
  if shown.plain.seeker_at(spot) is not none { "S" } else if shown.peek(spot) { "o" } else { "." }
}
