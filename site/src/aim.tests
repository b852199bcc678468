import ./book
import ./helpers { at, marked, scene_of, spots }
import ./hint { Hint }
import ./marks { Marks }
import ./plain
import ./puzzle { Puzzle }

fn lone_seeker(post: Spot) -> Plain {
  Plain.of(7, [post]) else panic("one seeker is never in the way")
}

test "a drag between two dots of any sight line reaches no spot off it, at any speed" {
  set_time_limit(2m)
  field = lone_seeker(each(plain.grid(7)))
  for line in field.seekers[0].lines {
    for first in 0..line.size {
      for last in first + 1..line.size {
        (from, to) = (place_of(line[first]), place_of(line[last]))
        for legs in [1, 2, 7, 29] {
          path = List.filled_by(legs + 1, it => from + (to - from) * (F64(it) / F64(legs)))
          expect Set.of(spots_along(field, path)) == Set.of(line[first..=last])
          expect spots_along(field, path.reversed()) == spots_along(field, path)
        }
      }
    }
  }
}

test "a drag that's reported twice at one place reaches what's there" {
  field = lone_seeker(at("A1"))
  expect spots_along(field, [brush.point(160.0, 160.0); 2]) == spots("B2")
}

// A place that's this many gaps to the right of a dot, and this many under it.
fn near(name: Str, right: F64, under: F64) -> Point {
  place_of(at(name)) + brush.point(right, under) * square
}

test "a child who ducks no longer reaches as high" {
  (given, crown) = (book.levels[0].puzzle(), near("D4", 0.0, -0.6))
  expect spot_at(scene_of(given, marked("D4")), crown) == at("D4")
  expect spot_at(scene_of(given, marked("B2 D4")), crown) == at("C4")
  expect spot_at(scene_of(given, marked("", nobody: "D4")), crown) == at("C4")
}

test "a child whom a hint supposes is a figure too" {
  given = book.levels[0].puzzle()
  shown = hint.about(given, Marks()) else panic("there's always a hint")
  scene = Scene { ..scene_of(given, Marks()), hint: Hint { ..shown, imagined: marked("D4") } }
  expect spot_at(scene, near("D4", 0.0, -0.6)) == at("D4")
}

test "the number of a seeker at the right edge is on their left" {
  scene = scene_of(Puzzle(Frozen.of(lone_seeker(at("C7"))), [], []), Marks())
  expect spot_at(scene, near("C7", -0.55, -0.26)) == at("C7")
  expect spot_at(scene, near("C7", -0.62, -0.26)) == at("C6")
}

test "the plain's corners go to their dots, and what's beyond them goes nowhere" {
  scene = scene_of(book.levels[0].puzzle(), Marks())
  expect spot_at(scene, near("A4", 0.49, -0.71)) == at("A4")
  expect spot_at(scene, near("D4", 0.49, 0.27)) == at("D4")
  expect spot_at(scene, near("A4", 0.0, -0.73)) is none
  expect spot_at(scene, near("D4", 0.0, 0.29)) is none
}
