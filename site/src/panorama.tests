import ./book
import ./helpers { marked, puzzle_of, scene_of }
import ./marks { Marks }
import ./names

fn left_to_right(lines: [Str]) -> Text {
  view = lay_out(scene_of(puzzle_of(lines), Marks()), 900.0, 100.0)
  view.columns.map(column => names.spot(column.ray.spots[0])).join(" ")
}

test "a seeker's left hand is on the left of the horizon" {
  expect left_to_right(["S . .", ". . .", ". . ."]) == "A2 B3 B2 C2 B1"
  expect left_to_right([". . .", ". . .", ". S ."]) == "C1 B1 A1 B2 A3 B3 C3"
  expect left_to_right([". . .", ". . S", ". . ."]) == "C3 C2 C1 B2 A1 A2 A3"
}

test "with room to spare, lines are at their true angles" {
  view = lay_out(scene_of(puzzle_of(["S . .", ". . .", ". . ."]), marked("B2")), 900.0, 100.0)
  xs = view.columns.map(column => column.x)

  // B3 is 26.57 degrees round a quarter turn, and the diagonal is half way.
  expect ((xs[1] - xs[0]) / (xs[4] - xs[0]) - 26.57 / 90.0).abs() < 0.001
  expect (xs[2] - 450.0).abs() < 0.001
}

test "everyone who's seen is drawn once, in the picture and clear of the rest" (
  children: List<Spot>,
  level: u8,
  seeker: u8,
  extra_width: u8,
  is_packed: Bool,
) {
  given = book.levels[level % book.levels.size].puzzle()
  var known = Marks()
  known.set_all(if is_packed { given.plain.spots } else { children }, :child)
  scene = scene_of(given, known, watcher: seeker % given.sightings.size)
  width = 280.0 + 3.0 * F64(extra_width)
  view = lay_out(scene, width, 110.0)

  var edge = 0.0, drawn = List<Spot>()
  for column in view.columns {
    front = column.ray.children.first() else continue
    half_width = girth * view.height_at(front) / 2.0
    expect half_width > 0.0 and column.x - half_width > edge
    edge = column.x + half_width
    drawn.push(front)
  }

  seen = sight.seen_from(scene.eye(), scene.children())
  expect edge < width
  expect drawn.size == seen.size and seen.all(child => drawn.has(child))
}
