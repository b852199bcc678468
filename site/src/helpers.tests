import ./chart
import ./marks { Marks }
import ./puzzle { Puzzle }
import ./sight { Spot }

// A spot by its name on the page, such as "B3" for the third spot of the second row.
pub fn at(name: Str) -> Spot { Spot { row: Int(name[0] - 'A'), column: Int(name[1] - '1') } }

pub fn spots(names: Str) -> List<Spot> { names.words().list().map(name => at(name)) }

pub fn puzzle_of(lines: [Str]) -> Puzzle {
  chart.read(lines.join("\n")) else panic("that isn't a chart")
}

pub fn marked(children: Str, nobody: Str = "") -> Marks {
  var made = Marks()
  made.set_all(spots(children), :child)
  made.set_all(spots(nobody), :nobody)
  made
}
