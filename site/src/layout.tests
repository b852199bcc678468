// Where the parts of the page go, in windows of each size.
import test_tabs { BrowserTab, css, open_tab }
import ./book { Level }
import ./helpers { marks_on }
import ./marks { Marks }
import ./playing {
  click_spots, get_stuck, hear, link_r, open_page, open_puzzle, reach_supposing, spot,
}
import ./progress { Progress }

with test_tabs

test "the largest puzzle fits a small phone, with its tools in reach" {
  tab = open_tab("/")
  tab.resize(320, 640)
  open_puzzle(tab, "Nowhere to hide")
  expect not tab.overflows_horizontally(css("html"))
  (field, tools) = (tab.bounding_box(css(".field")), tab.bounding_box(css(".toolbar")))
  expect not field.overlaps(tools) and tools.y + tools.height <= 640.5
}

test "whatever the window, each control can be seen when the keys reach it" {
  set_time_limit(2m)
  (width, height) = each((320, 640), (683, 600), (683, 340), (844, 390))
  tab = open_tab("/")
  open_puzzle(tab, "Nowhere to hide")
  tab.resize(width, height)
  tab.focus(spot("A1"))

  // These go down the plain, past five seekers, two tools and Suppose to Hint, and back up again.
  for key in (
    "down ".repeat(6) + "tab ".repeat(9) + "shift+tab ".repeat(9) + "up ".repeat(6)
  ).words() {
    tab.press(key)
    focused = tab.bounding_box(css(":focus"))
    expect focused.y + focused.height / 2.0 > 0.0 and focused.y + focused.height / 2.0 < F64(height)
    expect tab.count(css(".toolbar :focus")) == 1
      or not focused.overlaps(tab.bounding_box(css(".toolbar")))
  }
}

// A phone is tried each way up, with a mouse and with a finger, for which the look has larger
// buttons.
const phones = [(375, 700), (812, 375)]

// They're all in the window at once, with the page at its top, and none covers another.
fn expect_in_view(tab: BrowserTab, height: Int, selectors: Str, spacing: F64 = 32.0) {
  expect tab.bounding_box(css("html")).y == 0.0 and not tab.overflows_horizontally(css("html"))
  boxes = selectors.words().list().map(selector => tab.bounding_box(css(selector)))
  for i, box in boxes {
    expect box.y >= 0.0 and box.y + box.height <= F64(height)
    expect not boxes[..i].any(other => other.overlaps(box))
  }

  (first, next) = (tab.bounding_box(spot("A1")), tab.bounding_box(spot("B2")))
  expect next.x - first.x >= spacing and next.y - first.y >= spacing
}

const for_play = ".horizon .board .sums .toolbar .trial-buttons .coach>button"
const for_reading = ".horizon .board .sums .toolbar .trial-buttons .coach"

test "a phone shows the largest plain, the tools, Hint and the horizon together" {
  set_time_limit(2m)
  (width, height) = each(phones)
  tab = open_page(size: (width, height), has_touch: each(false, true))
  open_puzzle(tab, "Nowhere to hide")
  expect_in_view(tab, height, for_play)
  click_spots(tab, "A5 A6 B2 B3 B4 C2 C3 C4 C6 D2 D5 E2 E4 E6 G2 G5 G3")
  expect tab.is_visible("Found them all!")
  expect_in_view(tab, height, for_play)
  expect tab.name_of(css("#horizon"))
    == "On the horizon: G2, E2, D2, C2, B2, C3 with 1 behind, B4, C4, A5, E4 with 1 behind, D5, C6, E6 and G5"
}

test "a phone shows a hint's words, its button and the plain together" {
  set_time_limit(2m)
  (width, height) = each(phones)
  tab = open_page(size: (width, height), has_touch: each(false, true))
  reach_supposing(tab)
  expect_in_view(tab, height, for_reading)
}

test "a phone keeps all of a trial in view at each step, when it's played by touch" {
  set_time_limit(3m)
  (width, height) = each(phones)
  tab = open_page(size: (width, height), has_touch: each(false, true))
  get_stuck(tab)
  place = tab.bounding_box(css(".field"))
  for target in [
    "Suppose",
    spot("A5"),
    spot("B3"),
    "Hint",
    "Place the child",
    "Hint",
    "Cross them out",
    "Rule it out",
    "Undo",
  ] {
    tab.tap(target)
    expect_in_view(tab, height, for_reading)
    expect tab.bounding_box(css(".field")) == place
  }

  expect tab.is_visible("Rule it out") and not tab.overflows_horizontally(css(".trial-buttons"))
  expect_in_view(tab, height, ".seekers .toolbar")
}

test "a tablet has room for a trial on the largest plain, and for the longest hint" {
  set_time_limit(2m)
  tab = open_page(size: (768, 1024), has_touch: each(false, true))
  open_puzzle(tab, "Nowhere to hide")
  for target in ["Suppose", spot("A5"), "Hint", spot("F1")] {
    tab.click(target)
    expect_in_view(tab, 1024, "{for_reading} .seekers", spacing: 64.0)
  }

  expect tab.is_visible("Rule it out")
  ask_with_every_mark_wrong(tab, book.levels[17])
  expect_in_view(tab, 1024, "{for_reading} .seekers", spacing: 64.0)
}

test "a laptop shows a trial's buttons and its advice beside the largest plain" {
  (width, height) = each((1280, 800), (1366, 650))
  tab = open_tab("/")
  tab.resize(width, height)
  open_puzzle(tab, "Nowhere to hide")
  for target in ["Suppose", spot("A5"), "Hint"] { tab.click(target) }
  expect_in_view(tab, height, "{for_reading} .seekers")
}

// The hint then lists every spot.
fn ask_with_every_mark_wrong(tab: BrowserTab, level: Level) {
  given = level.puzzle()
  var wrong = Marks()
  for at in given.plain.spots {
    wrong.set(at, if given.peek(at) { :nobody } else { :child })
  }

  hear(tab, Progress { marks: marks_on(level.title, wrong) })
  tab.press("h")
}

test "every puzzle fits a phone with its tip or a long hint, which doesn't move the plain" {
  set_time_limit(4m)
  (width, height) = each(phones)
  tab = open_page(size: (width, height), has_touch: each(false, true))
  for level in book.levels {
    open_puzzle(tab, level.title)
    for selectors in [for_play, for_reading] { expect_in_view(tab, height, selectors) }
    place = tab.bounding_box(css(".field"))
    ask_with_every_mark_wrong(tab, level)
    expect tab.is_visible("Rub them out") and tab.bounding_box(css(".field")) == place
    expect_in_view(tab, height, for_reading)
  }
}

test "the rows' letters and counts keep level with the smallest plain" {
  tab = open_tab("/")
  (width, height) = each((320, 640), (375, 700), (812, 375))
  tab.resize(width, height)
  open_puzzle(tab, "Nowhere to hide")
  for side in [".row-names", ".row-counts"] {
    expect tab.bounding_box(css(side)).height == tab.bounding_box(css(".field")).height
  }
}

test "in a narrow window, the arrow keys don't take the focus under the toolbar" {
  tab = open_tab("/")
  open_puzzle(tab, "Nowhere to hide")
  tab.resize(683, 600)
  tab.focus(spot("A1"))
  for _ in 0..6 { tab.press("down") }
  expect not tab.bounding_box(spot("G1")).overlaps(tab.bounding_box(css(".toolbar")))
}

test "every name is wholly inside its tile, however wide the window" {
  set_time_limit(2m)
  tab = open_tab(link_r)
  tab.click("Puzzles")
  for width in [375, 320, 340, 414, 540, 600, 768, 1280] {
    tab.resize(width, 700)
    (tiles, names) = (tab.bounding_boxes(css(".tile")), tab.bounding_boxes(css(".tile b")))
    expect tiles.size == 19
    for index, name in names {
      tile = tiles[index]
      expect tile.x <= name.x and name.x + name.width <= tile.x + tile.width
      expect tile.y <= name.y and name.y + name.height <= tile.y + tile.height
    }
  }
}
