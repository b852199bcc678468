import ./chart
import ./marks { Marks }
import ./puzzle { Puzzle }
import ./sight { Spot }

// A spot by its name on the page, such as "B3" for the third spot of the second row.
pub fn at(name: Str) -> Spot { Spot { row: Int(name[0] - 'A'), column: Int(name[1] - '1') } }

pub fn spots(names: Str) -> List<Spot> { names.words().list().map(name => at(name)) }

pub fn puzzle_of(lines: [Str]) -> Puzzle {
  chart.read(lines.join("\n")) else panic("that isn't a chart")
}

pub fn marked(children: Str, nobody: Str = "") -> Marks {
  var made = Marks()
  made.set_all(spots(children), :child)
  made.set_all(spots(nobody), :nobody)
  made
}

// Finds every answer by trying each way to place the children. It shares no code with the solver,
// and counts sight lines its own way, as directions in their lowest terms.
pub fn all_answers(given: Puzzle) -> List<List<Spot>> {
  var found = List<List<Spot>>(), placed = List<Spot>()
  place_from(given, 0, edit placed, edit found)
  found
}

fn place_from(given: Puzzle, next: Int, edit placed: List<Spot>, edit found: List<List<Spot>>) {
  row_reached = given.plain.spots.get(next)?.row else given.plain.width
  unplaced = given.total - placed.size
  for row, count in given.row_counts {
    wanted = count else continue
    held = placed.count(spot => spot.row == row)
    if held > wanted or (row < row_reached and held < wanted) { return }
  }

  for i, seeker in given.plain.seekers {
    seen = count_directions(seeker.spot, placed)
    if seen > given.sightings[i] or seen + unplaced < given.sightings[i] { return }
  }

  if next == given.plain.spots.size {
    if unplaced == 0 { found.push(placed) }
    return
  }

  if unplaced > 0 {
    placed.push(given.plain.spots[next])
    place_from(given, next + 1, edit placed, edit found)
    _ = placed.pop()
  }

  place_from(given, next + 1, edit placed, edit found)
}

fn count_directions(eye: Spot, children: [Spot]) -> Int {
  var directions = List<(Int, Int)>()
  for child in children {
    (across, down) = (child.column - eye.column, child.row - eye.row)
    direction = (across / across.gcd(down), down / across.gcd(down))
    if not directions.has(direction) { directions.push(direction) }
  }

  directions.size
}
