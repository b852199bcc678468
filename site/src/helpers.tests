import random { Rng }
import ./chart
import ./generator { Recipe }
import ./marks { Marks }
import ./plain { Plain, SeekerIndex, Width }
import ./puzzle { Puzzle }
import ./scene { Scene }
import ./sight { Spot }
import ./tally

// A spot by its name on the page, such as "B3" for the third spot of the second row.
pub fn at(name: Str) -> Spot { Spot { row: Int(name[0] - 'A'), column: Int(name[1] - '1') } }

pub fn spots(names: Str) -> List<Spot> { names.words().list().map(name => at(name)) }

pub fn puzzle_of(lines: [Str]) -> Puzzle {
  chart.read(lines.join("\n")) else panic("that isn't a chart")
}

pub fn marked(children: Str, nobody: Str = "") -> Marks {
  var made = Marks()
  made.set_all(spots(children), :child)
  made.set_all(spots(nobody), :nobody)
  made
}

pub fn marks_on(title: Str, made: Marks) -> Map<Text, Marks> { Map.of([made], it => (title, it)) }

pub fn scene_of(given: Puzzle, known: Marks, watcher: SeekerIndex = 0) -> Scene {
  Scene { puzzle: given, marks: known, tallies: tally.of(given, known), watcher }
}

// Any puzzle at all, which may have many answers. Half of them have their children in queues, since
// children who are scattered seldom hide each other.
pub fn any_puzzle(width: Width, most_children: Int, edit rng: Rng) -> Puzzle {
  seekers = rng.between(1, min(width - 1, plain.most_seekers))
  loop {
    ground = Plain.of(width, rng.sample(plain.grid(width), seekers)) else continue
    lines = ground.seekers[0].lines
    places = if rng.chance(0.5) {
      rng.sample(lines, lines.size)
        .sorted_by(line => line.size == 1)
        .flat_map(line => line)
        .filter(_ => rng.chance(0.8))
    } else {
      rng.sample(ground.spots, ground.spots.size)
    }

    children = places[..min(rng.between(1, most_children), places.size)]
    rows = rng.sample(List.filled_by(width, row => row), rng.between(0, width))
    return Puzzle(Frozen.of(ground), children, rows)
  }
}

pub fn fresh_puzzle(recipe: Recipe, edit rng: Rng) -> Puzzle {
  for _ in 0..200 {
    if generator.attempt(recipe, edit rng) is some(made) { return made }
  }

  panic("200 searches in a row led nowhere")
}

// Marks this many spots, and gets each wrong with the given chance.
pub fn any_marks(given: Puzzle, count: Int, slip_chance: F64, edit rng: Rng) -> Marks {
  var made = Marks()
  for spot in rng.sample(given.plain.spots, count) {
    made.set(spot, if given.peek(spot) != rng.chance(slip_chance) { :child } else { :nobody })
  }

  made
}
