import ../book
import ../helpers { marked, scene_of }
import ../marks { Marks }

// The title, the menu and the caption reach this far down the sky.
const masthead_depth = 50.0

fn occupied(view: Panorama) -> List<Column> {
  view.columns.filter(column => not column.ray.children.is_empty())
}

fn expect_clear_labels(view: Panorama, frame: Frame) {
  var all = List<Plate>()
  for column in occupied(view) {
    plates = plates_of(view, column)
    all.extend([plates.name, plates.number, plates.behind])
  }

  for i, a in all {
    expect a.width / 2.0 <= a.x <= frame.width - a.width / 2.0
    expect masthead_depth + a.height / 2.0 <= frame.horizon + a.y <= frame.height - a.height / 2.0
    for b in all[..i] {
      expect 2.0 * (a.x - b.x).abs() > a.width + b.width
        or 2.0 * (a.y - b.y).abs() > a.height + b.height
    }
  }
}

test "the labels are in the picture and clear of each other, whatever the marks" (
  children: List<Spot>,
  level: u8,
  seeker: u8,
  extra_width: u8,
  extra_height: u8,
  is_packed: Bool,
) {
  given = book.levels[level % book.levels.size].puzzle()
  known = Marks().painted(given.plain.spots.filter(spot => children.has(spot) != is_packed), :child)
  frame = Frame(280.0 + 3.0 * F64(extra_width), 152.0 + F64(extra_height) / 2.0)
  view = view_of(scene_of(given, known, watcher: seeker % given.sightings.size), frame)
  expect_clear_labels(view, frame)

  // On a phone, the lettering only gets small when more are seen than any puzzle has.
  expect view.label_size >= 9.5 or frame.width < 375.0 or occupied(view).size > 16
}

test "Esme's fourteen are named on a phone" {
  answer = marked("A5 A6 B2 B3 B4 C2 C3 C4 C6 D2 D5 E2 E4 E6 G2 G5")
  scene = scene_of(book.levels[17].puzzle(), answer, watcher: 4)
  frame = Frame(each(375.0, 481.0), 152.0)
  view = view_of(scene, frame)
  expect occupied(view).map(column => names.spot(column.ray.children[0])).join(" ")
    == "G2 E2 D2 C2 B2 C3 B4 C4 A5 E4 D5 C6 E6 G5"
  expect_clear_labels(view, frame)
}
