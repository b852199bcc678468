import test_tabs { BrowserTab, becomes_true, css, open_tab, wait }
import ./playing { click_spots, open_puzzle, spots_saying }

with test_tabs

fn make(tab: BrowserTab, button: Str) {
  tab.click("Puzzles")
  tab.click(button)
  expect becomes_true(10s, () => tab.count(css("dialog")) == 0)
}

test "a fresh puzzle can be won by hints, outlasts a reload, and leads to another" {
  tab = open_tab("/")
  make(tab, "New 5 × 5")
  expect tab.count(css(".spot")) == 25 and tab.texts(css(".total")) == ["0 of 7 children placed"]
  for _ in 0..50 {
    if not tab.is_visible("Found them all!") { tab.press("h") }
  }

  answer = spots_saying(tab, "child")
  tab.reload()
  expect tab.is_visible("Found them all!") and spots_saying(tab, "child") == answer
  tab.click("Make a fresh one")
  expect becomes_true(10s, () => tab.is_visible("Hint"))
  expect tab.texts(css(".total")) == ["0 of 7 children placed"] and tab.is_disabled("Undo")
  tab.click("Puzzles")
  expect tab.is_visible("0 of 18 solved") and tab.count(css(".tile.solved")) == 0
}

test "closing the list calls the search off" {
  tab = open_tab("/")
  tab.click("Puzzles")

  // A small puzzle can be ready by the first frame, and a large one takes several.
  tab.click("New 7 × 7")
  expect tab.is_visible("Counting to 100…")
  tab.press("escape")
  wait(2s)
  expect tab.is_visible("Puzzle 1 of 18")
}

test "a fresh puzzle that another tab replaces with a smaller one is still playable" {
  set_time_limit(2m)
  tab = open_tab("/")
  make(tab, "New 6 × 6")
  tab.press("4")
  expect tab.texts(css("figcaption b")) == ["Dev’s view"]
  make(open_tab("/"), "New 5 × 5")
  expect tab.count(css(".spot")) == 25 and tab.count(css(".seeker[aria-pressed=true]")) == 1
}

test "a saved fresh puzzle that can't be read gives way to the book" {
  tab = open_tab("/")
  tab.store(:local, "progress", `{"last_opened":"A fresh plain","fresh_chart":"S x"}`)
  tab.reload()
  expect tab.is_visible("Puzzle 1 of 18")
}

test "so does one that has more than one answer" {
  tab = open_tab("/")
  tab.store(
    :local,
    "progress",
    `{"last_opened":"A fresh plain","fresh_chart":"S o o\n. . .\n. . ."}`,
  )
  tab.reload()
  expect tab.is_visible("Puzzle 1 of 18")
}
