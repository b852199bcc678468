import ./helpers { at, marked, puzzle_of, scene_of }

const lines = ["S o o", ". . .", "S . ."]

test "everything comes to rest, whatever was interrupted" (
  was_solved: Bool,
  is_solved: Bool,
  frames: u8,
) {
  before = Scene { ..scene_of(puzzle_of(lines), marked("A2 B2")), is_solved: was_solved }
  scene = Scene { ..scene_of(puzzle_of(lines), marked("A2 A3")), is_solved }
  var moving = Motion {}.after(F64(frames) / 60.0, before)
  for _ in 0..200 { moving = moving.after(1.0 / 60.0, scene) }
  expect moving == at_rest(scene)
  expect moving.reach(1.0) == 1.0 and moving.hop_of(at("A3")) == 0.0
  expect (moving.size_of(at("A3")) - 1.0).abs() < 0.001
}

test "selecting another seeker fans the lines out again, and pointing at a spot doesn't" {
  scene = scene_of(puzzle_of(lines), marked("A2"))
  expect at_rest(scene).after(0.0, Scene { ..scene, watcher: 1 }).reach(0.0) == 0.0
  expect at_rest(scene).after(0.0, Scene { ..scene, pointed: at("B2") }) == at_rest(scene)
}
