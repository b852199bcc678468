import random { Rng }
import test_tabs { BrowserTab, css, open_tab }
import ./helpers { at }
import ./playing {
  advice_in, click_spots, gap_in, link_q, open_page, open_puzzle, pixel_at, point_on_plain, spot,
  spots_saying,
}

with test_tabs

// A place is in gaps from A1's dot, across and then down.
type Place = (F64, F64)

fn dot(name: Str) -> Place { (F64(at(name).column), F64(at(name).row)) }

// It leaves the button held.
fn drag_along(tab: BrowserTab, path: [Place]) {
  for index, (column, row) in path {
    point_on_plain(tab, column, row)
    if index == 0 { tab.pointer_down() }
  }
}

fn drag_through(tab: BrowserTab, names: Str) {
  drag_along(tab, names.words().list().map(name => dot(name)))
}

fn drag_straight(tab: BrowserTab, from: Place, to: Place, points: Int) {
  shares = List.filled_by(points, index => F64(index) / F64(points - 1))
  drag_along(tab, shares.map(it => (from.0 + it * (to.0 - from.0), from.1 + it * (to.1 - from.1))))
  tab.pointer_up()
}

test "a drag from dot to dot crosses out just the spots in line, either way and at any speed" {
  set_time_limit(4m)
  (title, from, to, crossed) = each(
    ("Single file", "C2", "A4", "A4 B3 C2"),
    ("Single file", "B2", "D4", "B2 C3 D4"),
    ("Single file", "A2", "C3", "A2 C3"),
    ("Single file", "B1", "B4", "B1 B2 B3 B4"),
    ("Big sky", "F4", "C1", "C1 D2 E3 F4"),
    ("Big sky", "D4", "G6", "D4 G6"),
  )

  tab = open_page()
  open_puzzle(tab, title)
  for points in [2, 30] {
    for (start, end) in [(from, to), (to, from)] {
      drag_straight(tab, dot(start), dot(end), points)
      expect spots_saying(tab, "crossed out") == crossed
      tab.click("Undo")
      expect tab.is_disabled("Start over") and tab.is_disabled("Undo")
    }
  }
}

test "a drag reaches a fifth of a gap, but not two fifths" {
  (tab, points) = (open_page(), each(2, 30))
  drag_straight(tab, (0.0, 0.8), (3.0, 0.8), points)
  expect spots_saying(tab, "crossed out") == "B1 B2 B3 B4"
  tab.click("Undo")
  drag_straight(tab, (0.0, 0.6), (3.0, 0.6), points)
  expect tab.is_disabled("Start over") and tab.is_disabled("Undo")
}

test "a drag from a seeker's feet doesn't select them" {
  tab = open_page(size: (1280, 800))
  tab.click(spot("D1"))
  drag_straight(tab, dot("A1"), dot("D4"), 30)
  expect spots_saying(tab, "crossed out") == "B2 C3 D4"
  expect tab.texts(css("figcaption b")) == ["Bo’s view"]
}

// README.md gives this among its limits.
test "a drag from a seeker's feet along a very shallow line crosses out a dot beside it" {
  tab = open_page(address: link_q, size: (1280, 800))
  drag_straight(tab, dot("A2"), dot("B6"), 30)
  expect spots_saying(tab, "crossed out") == "A3 B6"
}

test "a drag along an empty sight line refutes no true supposition" {
  tab = open_page()
  tab.press("s")
  tab.right_click(spot("A2"))
  drag_straight(tab, dot("C2"), dot("A4"), 30)
  expect spots_saying(tab, "crossed out") == "A2 A4 B3 C2"
  expect advice_in(tab) == "You’re supposing that nobody stands at A2. Mark what would follow."
}

// It creeps and leaps about the largest plain and a little way off it, and ends far from its start.
fn any_path(edit rng: Rng) -> List<Place> {
  start = (6.0 * rng.float(), 6.0 * rng.float())
  var path: List<Place> = [start]
  loop {
    (column, row) = path[path.size - 1]
    if path.size > 5 and (column - start.0).hypot(row - start.1) > 2.0 { return path }
    path.push(
      if rng.chance(0.6) {
        (column + 0.6 * rng.float() - 0.3, row + 0.6 * rng.float() - 0.3)
      } else {
        (8.0 * rng.float() - 1.0, 7.5 * rng.float() - 1.0)
      }
    )
  }
}

// This walks the path in tiny steps, and is right to within a hundredth of a gap.
fn closest_pass(path: [Place], to: Place) -> F64 {
  var least = 100.0
  for leg in 1..path.size {
    (start, end) = (path[leg - 1], path[leg])
    for step in 0..=1000 {
      share = F64(step) / 1000.0
      (column, row) = (start.0 + share * (end.0 - start.0), start.1 + share * (end.1 - start.1))
      least = min(least, (column - to.0).hypot(row - to.1))
    }
  }

  least
}

test "any drag crosses out just the blank spots that it passes within a quarter of a gap" {
  set_time_limit(3m)
  (across, down) = each((1280, 800), (375, 700), (768, 1024))
  var rng = random.new(across)
  tab = open_page()
  open_puzzle(tab, "Nowhere to hide")
  tab.resize(across, down)
  click_spots(tab, "C3 D5")
  blanks = spots_saying(tab, "unmarked")
  for _ in 0..10 {
    path = any_path(edit rng)
    drag_along(tab, path)
    tab.pointer_up()
    crossed = spots_saying(tab, "crossed out")
    for name in blanks.words() {
      pass = closest_pass(path, dot(name))
      expect crossed.contains(name) == (pass < 0.25) or (pass - 0.25).abs() < 0.01
    }

    expect spots_saying(tab, "child") == "C3 D5"
    if not crossed.is_empty() { tab.click("Undo") }
    expect tab.count(css(".spot[aria-label*='crossed out']")) == 0
  }
}

test "a drag crosses out blank spots, spares children, and is one step to undo" {
  tab = open_tab("/")
  click_spots(tab, "B3")
  drag_through(tab, "B1 B2 B3 B4")
  tab.pointer_up()
  expect spots_saying(tab, "crossed out") == "B1 B2 B4" and spots_saying(tab, "child") == "B3"

  drag_through(tab, "C1 C2")
  tab.pointer_up()
  tab.click("Undo")
  expect spots_saying(tab, "crossed out") == "B1 B2 B4"
  tab.click("Undo")
  expect spots_saying(tab, "crossed out") == "" and spots_saying(tab, "child") == "B3"
}

test "a drag crosses out the same spots, however few of them it's reported on" {
  set_time_limit(2m)
  (reported, crossed) = each(
    ("C7 C4 C1", "C1 C2 C3 C4 C5 C6 C7"),
    ("A7 D7", "A7 B7 C7 D7"),
    ("F1 B5", "C4 D3 E2 F1"),
    ("A1 E3", "A1 C2 E3"),
    ("G1 G5", "G1 G2 G4 G5"),
    // Nothing is crossed out between the two ends of a drag that turns a corner.
    ("D3 D5 F5", "D3 D4 D5 E5 F5"),
  )

  tab = open_tab("/")
  open_puzzle(tab, "Nowhere to hide")
  drag_through(tab, reported)
  tab.pointer_up()
  expect spots_saying(tab, "crossed out") == crossed
  tab.click("Undo")
  expect tab.is_disabled("Start over")
}

test "a drag that comes back to its start places no child, and the next click still does" {
  tab = open_tab("/")
  drag_through(tab, "B1 B2 B1")
  tab.pointer_up()
  expect spots_saying(tab, "crossed out") == "B1 B2"
  tab.press("enter")
  click_spots(tab, "B2")
  expect spots_saying(tab, "child") == "B1 B2"
}

test "a press that never leaves its spot is a click, however it wanders there" {
  tab = open_tab("/")
  drag_along(tab, [(1.0, 1.0), (1.4, 1.1), (0.7, 0.6), (1.1, 1.0)])
  tab.pointer_up()
  expect spots_saying(tab, "child") == "B2" and spots_saying(tab, "crossed out") == ""
}

test "the path that a press took before it left its spot is part of the drag" {
  tab = open_tab("/")
  drag_along(tab, [(0.6, 0.6), (1.0, 1.0), (1.4, 0.6), (2.0, 0.6)])
  tab.pointer_up()
  expect spots_saying(tab, "crossed out") == "B2" and spots_saying(tab, "child") == ""
}

test "a drag that's let go off the plain is over" {
  tab = open_tab("/")
  drag_through(tab, "B3 B4")
  tab.point_at(spot("B4"), 200.0, 20.0)
  tab.pointer_up()
  tab.hover(spot("C3"))
  expect spots_saying(tab, "crossed out") == "B3 B4"
}

test "a mark that a key makes in the middle of a drag parts it into two steps" {
  tab = open_tab("/")
  drag_through(tab, "B1 B2")
  tab.press("down")
  tab.press("x")
  for column in [2.0, 3.0] { point_on_plain(tab, column, 1.0) }
  tab.pointer_up()
  for left in ["B1 B2 B3 B4 C1", "B1 B2 C1", "B1 B2"] {
    expect spots_saying(tab, "crossed out") == left
    tab.click("Undo")
  }

  expect tab.is_disabled("Start over") and tab.is_disabled("Undo")
}

test "Undo in the middle of a drag leaves the rest of it as a step of its own" {
  tab = open_tab("/")
  drag_through(tab, "B1 B2")
  tab.press("ctrl+z")
  point_on_plain(tab, 2.0, 1.0)
  tab.pointer_up()
  expect tab.is_disabled("Redo")
  tab.click("Undo")
  expect spots_saying(tab, "crossed out") == ""
}

type Way = click | right_click | tap

// `right` and `under` are in pixels from the spot's dot.
fn press_near(tab: BrowserTab, way: Way, name: Str, right: F64, under: F64) {
  (x, y) = pixel_at(tab, dot(name).0, dot(name).1)
  if way == :tap {
    tab.finger_down(css(".field"), x + right, y + under)
    return tab.finger_up()
  }

  tab.point_at(css(".field"), x + right, y + under)
  if way == :right_click { return tab.right_click(css(".field")) }
  tab.pointer_down()
  tab.pointer_up()
}

test "a tap on bare ground goes to the nearest dot, and so do the keys that follow it" {
  set_time_limit(2m)
  (under, meant) = each((10.0, "C3"), (20.0, "D3"), (-20.0, "B3"))
  tab = open_page(address: link_q, size: (375, 700), has_touch: true)
  expect 32.0 < gap_in(tab) < 33.0
  press_near(tab, :tap, "C3", 0.0, under)
  expect spots_saying(tab, "child") == meant and tab.has_text(css(".sight-line"), meant)
  tab.press("x")
  expect spots_saying(tab, "crossed out") == meant
  tab.press("enter")
  expect spots_saying(tab, "child") == meant
}

test "a tap on a child's head takes them off, though another dot is nearer" {
  tab = open_page(address: link_q, size: (375, 700), has_touch: true)
  click_spots(tab, "C3")
  press_near(tab, :tap, "C3", 0.0, -18.0)
  expect tab.is_disabled("Start over")
}

test "a tap on the far side of a seeker's number selects them, and marks nothing" {
  tab = open_page(address: link_q, size: (375, 700), has_touch: true)
  tab.press("1")
  press_near(tab, :tap, "B5", 17.0, -8.0)
  expect tab.texts(css("figcaption b")) == ["Bo’s view"] and tab.is_disabled("Start over")
}

// Hair, skin, a trial's white and violet, the hats of all but Ada, and the numbers' fills.
const figure_colors = """
  4a2f1d 211b1a b4552a 2e211b d9a441 f8d3b0 c98d5e eab588 935f3c fbdcc4 ffffff 5a2a82
  2467c9 8a3fc0 087b86 c42a7c fffaf0 2f7d43 a31515
  """

type Paint = grass | figure | unclear

// What's painted at a pixel of the plain, and all round it.
fn paint_at(tab: BrowserTab, x: F64, y: F64) -> Paint {
  colors = [(-1.0, -1.0), (-1.0, 1.0), (1.0, -1.0), (1.0, 1.0)].map(((right, under)) => {
    color = tab.color_at(css("#plain"), x + right, y + under)
    "{color.r.hex(2)}{color.g.hex(2)}{color.b.hex(2)}"
  })

  if colors.all(color => color is "e6ecb4" | "dde6a4") { return :grass }
  if colors.all(color => figure_colors.contains(color)) { :figure } else { :unclear }
}

// The ends of the ranges, in gaps from the dot, in which a figure may be nearer to another dot.
const round_head = ((-0.2, 0.2), (-0.75, -0.5))
const round_number = ((0.5, 0.65), (-0.5, 0.0))

test "any press goes to the figure that's painted under it, or else to the nearest dot" {
  set_time_limit(4m)
  way = each(Way.all)
  var rng = random.new(Int(way))
  tab = open_page(address: link_q, size: (1280, 1100))

  // D2 and the trial's E2 are hidden from Ada. She sees too many, so her number is square.
  click_spots(tab, "C2 D2 C3 D5 E7")
  tab.press("s")
  tab.right_click(spot("G1"))
  click_spots(tab, "E2 E4 F5 G4 D7 C6 A6 B7 A4")
  tab.press("1")
  gap = gap_in(tab)
  zones = "C2 D2 C3 D5 E7 E2 E4 B5 E1 F6 G3".words().list().map(name => (name, round_head))
    + "A2 B5 E1 F6 G3".words().list().map(name => (name, round_number))
    + "B3 F3".words().list().map(name => (name, ((-1.0, 1.0), (-1.0, 1.0))))

  expect spots_saying(tab, "who sees") == "A2 B5 E1 F6 G3"
    and tab.count(css(".seeker[aria-pressed=true] .over")) == 1
  var seen = Set<Paint>()
  for (name, (across, down)) in zones {
    for _ in 0..6 {
      right = across.0 + rng.float() * (across.1 - across.0)
      under = down.0 + rng.float() * (down.1 - down.0)
      (column, row) = (dot(name).0 + right, dot(name).1 + under)
      (x, y) = pixel_at(tab, column, row)
      paint = paint_at(tab, x, y)
      is_owned = paint == :figure and down.1 <= 0.0
      if paint != :grass and not is_owned { continue }
      _ = seen.add(paint)
      nearest = Spot {
        column: column.round().to_int_clamped(0, 6),
        row: row.round().to_int_clamped(0, 6),
      }

      expect_press(
        tab,
        way,
        name,
        right * gap,
        under * gap,
        if is_owned { name } else { names.spot(nearest) },
      )
    }
  }

  expect seen.size == 2
}

// Checks that the press reaches the spot `meant`, and then takes it back.
fn expect_press(tab: BrowserTab, way: Way, name: Str, right: F64, under: F64, meant: Str) {
  before = tab.name_of(spot(meant))
  press_near(tab, way, name, right, under)
  expect tab.is_focused(spot(meant))
  if before.contains("who sees") {
    expect before.contains(tab.texts(css(".seeker[aria-pressed=true] .name"))[0])
    return tab.press("1")
  }

  expect tab.has_text(css(".sight-line"), meant)
  if before.contains("firm") or before.contains("supposition") { return }
  expect tab.name_of(spot(meant)) != before
  tab.press("ctrl+z")
}

test "pointing names the line of the spot that a click would go to" {
  tab = open_page(address: link_q, size: (1280, 800))
  click_spots(tab, "C3")
  for (row, line) in [
    (2.3, "C3, E4 and G5"),
    (1.45, "C3, E4 and G5"),
    (1.25, "B3, C4, D5, E6 and F7"),
  ] {
    point_on_plain(tab, 2.0, row)
    expect tab.texts(css(".sight-line")) == ["Sight line: {line}"]
  }
}

test "the menu key crosses out the focused spot, wherever the mouse was pressed" {
  tab = open_tab("/")
  click_spots(tab, "B2")
  tab.press("right")
  tab.press("ContextMenu")
  expect spots_saying(tab, "crossed out") == "B3" and spots_saying(tab, "child") == "B2"
}

test "a puzzle can be played by keys alone" {
  tab = open_tab("/")
  tab.focus(spot("A1"))
  for key in "up left right x down space right down enter 2".words() { tab.press(key) }
  expect spots_saying(tab, "crossed out") == "A2" and spots_saying(tab, "seen by Bo") == "B2 C3"

  // There's no third seeker, and nothing past the corner.
  for key in "3 down down right right space".words() { tab.press(key) }
  expect tab.is_visible("Found them all!")
}

test "Tab can still reach the plain after a larger one" {
  tab = open_tab("/")
  open_puzzle(tab, "Big sky")
  click_spots(tab, "G7")
  open_puzzle(tab, "Single file")
  expect tab.name_of(css(".spot[tabindex='0']")) == "D4, unmarked"
}

test "holding X down leaves its cross" {
  tab = open_tab("/")
  tab.focus(spot("B1"))
  tab.key_down("x")
  tab.key_repeat("x")
  tab.key_up("x")
  expect spots_saying(tab, "crossed out") == "B1"
}

test "a key that marks the plain makes one move, however long it's held" {
  key = each("x", "h", "enter", "space")
  (tapped, held) = (open_tab("/"), open_tab("/", browser: "other"))
  tapped.press_in(spot("B1"), key)
  held.focus(spot("B1"))
  held.key_down(key)
  for _ in 0..3 { held.key_repeat(key) }

  held.key_up(key)
  expect held.screen() == tapped.screen()
  held.press("ctrl+z")
  expect held.is_disabled("Undo")
}
