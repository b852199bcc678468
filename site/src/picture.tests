// These read the canvases' own pixels, at places that were worked out by hand.
import test_tabs { BrowserTab, TestColor, css, wait }
import ./playing { click_spots, gap_in, open_page, pixel_at, reach_supposing }

with test_tabs

const ada_orange = TestColor { r: 210, g: 80, b: 15, a: 255 }
const bo_blue = TestColor { r: 36, g: 103, b: 201, a: 255 }
const tag_navy = TestColor { r: 44, g: 58, b: 82, a: 255 }

// In this window the horizon's canvas is 1040 by 232, and the horizon itself is 139 from its top.
const laptop = (1040, 800)

// The plain's color this many gaps to the right of A1's dot, and this many under it.
fn on_plain(tab: BrowserTab, column: F64, row: F64) -> TestColor {
  (x, y) = pixel_at(tab, column, row)
  tab.color_at(css("#plain"), x, y)
}

fn on_horizon(tab: BrowserTab, x: F64, y: F64) -> TestColor { tab.color_at(css("#horizon"), x, y) }

fn is_shaded(color: TestColor) -> Bool { color.r < 190 and color.g < 195 and color.b > 120 }

test "a sight line is bright up to the first child, and in shadow behind" {
  tab = open_page(size: laptop)
  click_spots(tab, "C3")
  expect on_plain(tab, 1.3, 1.3) == ada_orange and is_shaded(on_plain(tab, 2.5, 2.5))
  click_spots(tab, "B2")
  expect on_plain(tab, 0.4, 0.4) == ada_orange and is_shaded(on_plain(tab, 1.3, 1.3))

  // Bo's line to B2 goes up two rows for each column, and Ada's lines are gone.
  click_spots(tab, "D1")
  expect on_plain(tab, 0.6, 1.8) == bo_blue
  expect on_plain(tab, 0.4, 0.4) != ada_orange and not is_shaded(on_plain(tab, 2.5, 2.5))
}

test "a child ducks when hidden, and stands when seen" {
  tab = open_page(size: laptop)
  grass = on_plain(tab, 3.0, 2.41)
  click_spots(tab, "D4")
  expect on_plain(tab, 3.0, 2.41) != grass
  click_spots(tab, "B2")
  expect on_plain(tab, 3.0, 2.41) == grass
}

// Samples the figure in the bubble of the seeker who's at the start of this row.
fn numeral_in(tab: BrowserTab, row: F64) -> List<Bool> {
  List.filled_by(
    12,
    i => on_plain(tab, 0.27 + 0.04 * F64(i % 3), row - 0.32 + 0.04 * F64(i / 3)).r < 128,
  )
}

test "a bubble shows what its seeker says, and not the count so far" {
  tab = open_page(size: laptop)
  three = numeral_in(tab, 3.0)
  expect three != numeral_in(tab, 0.0)
  click_spots(tab, "B2")
  expect numeral_in(tab, 3.0) == three
}

test "the lines take a moment to fan out" {
  tab = open_page(size: laptop, is_still: false)
  click_spots(tab, "B2 D1")
  expect on_plain(tab, 0.8, 1.4) != bo_blue
  wait(1s)
  expect on_plain(tab, 0.8, 1.4) == bo_blue
}

test "a seeker's bubble is green when their count is met, and red when it's passed" {
  tab = open_page(size: laptop)
  expect on_plain(tab, 0.19, -0.26) == TestColor { r: 255, g: 250, b: 240, a: 255 }
  click_spots(tab, "C1 B1")
  expect on_plain(tab, 0.19, -0.26) == TestColor { r: 47, g: 125, b: 67, a: 255 }
  click_spots(tab, "D2")
  expect on_plain(tab, 0.19, -0.26) == TestColor { r: 163, g: 21, b: 21, a: 255 }
}

// Ada's diagonal is in the middle of her view. A child at B2 is 79 tall there, with feet at 194.
test "the horizon draws only the front child of a line, with a tag for those behind" {
  tab = open_page(size: laptop)
  chest = (520.0, 160.0)
  tag = (508.0, 207.0)
  bare = on_horizon(tab, chest.0, chest.1)
  click_spots(tab, "B2")
  jumper = on_horizon(tab, chest.0, chest.1)
  expect jumper != bare and on_horizon(tab, tag.0, tag.1) != tag_navy

  click_spots(tab, "D4")
  expect on_horizon(tab, chest.0, chest.1) == jumper and on_horizon(tab, tag.0, tag.1) == tag_navy
}

// Which of the points around this height are white, in the middle of the horizon.
fn lettering_at(tab: BrowserTab, y: F64) -> List<Bool> {
  List.filled_by(60, i => on_horizon(tab, 515.0 + F64(i % 12), y - 4.0 + 2.0 * F64(i / 12)).g > 200)
}

// What the figures say is proved in art/vista.stet. This checks that they reach the canvas.
test "the number over a child and the tag at their feet show, and each follows its own count" {
  tab = open_page(size: laptop)
  click_spots(tab, "B2 C3")
  (first, one_behind) = (lettering_at(tab, 98.0), lettering_at(tab, 207.0))
  expect first.has(true) and one_behind.has(true)

  click_spots(tab, "A2")
  second = lettering_at(tab, 98.0)
  expect second != first and lettering_at(tab, 207.0) == one_behind

  click_spots(tab, "D4")
  expect lettering_at(tab, 98.0) == second and lettering_at(tab, 207.0) != one_behind
}

// The child at B2 has their name at 79, and the one at C3 at 84.
test "a name is written over each child's number" {
  (child, y) = each(("B2", 79.0), ("C3", 84.0))
  tab = open_page(size: laptop)
  expect not lettering_at(tab, y).has(false)
  click_spots(tab, child)
  expect lettering_at(tab, y).has(false) and lettering_at(tab, y).has(true)
}

test "pointing at a line on the horizon lights it on the plain" {
  tab = open_page(size: laptop)
  expect on_plain(tab, 1.55, 1.45).b < 200
  tab.point_at(css("#horizon"), 525.0, 180.0)
  expect on_plain(tab, 1.55, 1.45).b > 220
}

test "the lineup has a child for each who's still to be placed" {
  tab = open_page(size: laptop)
  click_spots(tab, "B2")

  // The children stand 31 apart.
  expect [15.0, 46.0, 77.0].map(x => tab.color_at(css(".lineup"), x, 28.0).a) == [255, 255, 0]
}

test "the sun sets on a win, and comes back for the next puzzle" {
  tab = open_page(size: laptop)
  click_spots(tab, "B2 C3 D4")
  dusk = on_horizon(tab, 2.0, 2.0)
  tab.click("Next puzzle")
  day = on_horizon(tab, 2.0, 2.0)
  expect dusk.r > dusk.g and day.r < day.g
}

// How light each point is, in a row across the top of the head of a child at A4 of a 5 by 5.
fn across_hair(tab: BrowserTab) -> List<Int> {
  square = gap_in(tab)
  List.filled_by(15, i => {
    color = tab.color_at(css("#plain"), (3.43 + 0.01 * F64(i)) * square, 0.105 * square)
    (color.r + color.g + color.b) / 3
  })
}

test "a supposed child is hollow where a real one is solid, even without color" {
  tab = open_page(size: laptop)
  reach_supposing(tab)
  expect across_hair(tab).count(lightness => lightness > 180) > 10
  click_spots(tab, "A4")
  expect across_hair(tab).all(lightness => lightness < 180)
}

// Which points of a square are dark, in a 5 by 5, as they'd be for someone who can't see color.
fn shape_at(tab: BrowserTab, column: F64, row: F64) -> List<Bool> {
  square = gap_in(tab)
  List.filled_by(64, i => {
    (x, y) = (column + 0.33 + 0.075 * F64(i % 8), row + 0.12 + 0.11 * F64(i / 8))
    color = tab.color_at(css("#plain"), x * square, y * square)
    color.r + color.g + color.b < 450
  })
}

test "supposed, supposition, trial and firm marks all differ in shape" {
  set_time_limit(2m)
  (tool, name, column, row) = each(("Child", "A4", 3.0, 0.0), ("Empty", "E5", 4.0, 4.0))
  tab = open_page(size: laptop)
  reach_supposing(tab)
  tab.click(tool)
  var shapes = [shape_at(tab, column, row)].list()
  for (buttons, marked) in [("Suppose", name), ("Drop Suppose", "C5 {name}"), ("Keep", "")] {
    for button in buttons.words() { tab.click(button) }
    click_spots(tab, marked)
    shape = shape_at(tab, column, row)
    expect shapes.all(other => List.filled_by(64, i => i).count(i => other[i] != shape[i]) >= 4)
    shapes.push(shape)
  }
}

test "a trial child on the horizon is white where a firm one has hair" {
  tab = open_page(size: laptop)
  tab.click("Suppose")
  click_spots(tab, "B2")
  expect on_horizon(tab, 520.0, 123.0) == TestColor { r: 255, g: 255, b: 255, a: 255 }
  tab.click("Keep")
  expect on_horizon(tab, 520.0, 123.0).b < 100
}

// test/built_site.py checks that no style cuts the flag off on the screen.
test "a flag stands out over the plain's rounded corner, and leaves nothing there when it goes" {
  tab = open_page(size: laptop)
  tab.resize(375, 700)
  playing.open_puzzle(tab, "Just suppose")
  square = gap_in(tab)
  (x, y) = (4.96 * square, 0.06 * square)
  expect tab.color_at(css("#plain"), x, y).a == 0
  tab.press("s")
  click_spots(tab, "A5")
  expect tab.color_at(css("#plain"), x, y) == TestColor { r: 90, g: 42, b: 130, a: 255 }
  tab.click("Drop")
  expect tab.color_at(css("#plain"), x, y).a == 0
}
