import test_tabs { BrowserTab, becomes_true, css, open_tab, wait }
import ./playing {
  agree, decline, is_asking, link_r, make_fresh, open_puzzle, save_name, spot, spots_saying,
  wait_for_puzzle, win_by_hints,
}

with test_tabs

fn first_blank(tab: BrowserTab) -> Text { spots_saying(tab, "unmarked").first_bytes(2) }

test "a fresh puzzle can be won by hints, outlasts a reload, and leads to another" {
  tab = open_tab("/")
  make_fresh(tab, "New 5 × 5")
  expect tab.count(css(".spot")) == 25 and tab.texts(css(".total")) == ["0 of 7 children placed"]
  win_by_hints(tab)
  answer = spots_saying(tab, "child")
  tab.reload()
  expect tab.is_visible("Found them all!") and spots_saying(tab, "child") == answer
  tab.click("Make a fresh one")
  expect becomes_true(10s, () => tab.is_visible("Hint"))
  expect tab.texts(css(".total")) == ["0 of 7 children placed"] and tab.is_disabled("Undo")
  tab.click("Puzzles")
  expect tab.is_visible("0 of 18 solved") and tab.count(css(".tile.solved")) == 0
}

test "a fresh puzzle has the same heading whether it was made here or sent by a friend" {
  tab = open_tab(link_r)
  if each(false, true) { make_fresh(tab, "New 5 × 5") }
  expect tab.texts(css(".heading hgroup > *")) == ["Not in the book", "A fresh plain"]
}

test "closing the list calls the search off" {
  tab = open_tab("/")
  tab.click("Puzzles")

  // A small puzzle can be ready by the first frame, and a large one takes several.
  tab.click("New 7 × 7")
  expect tab.is_visible("Counting to 100…")
  tab.press("escape")
  wait(2s)
  expect tab.is_visible("Puzzle 1 of 18")
}

test "a fresh puzzle that another tab replaces with a smaller one is still playable" {
  set_time_limit(2m)
  tab = open_tab("/")
  make_fresh(tab, "New 6 × 6")
  tab.press("4")
  expect tab.texts(css("figcaption b")) == ["Dev’s view"]
  make_fresh(open_tab("/"), "New 5 × 5")
  expect tab.count(css(".spot")) == 25 and tab.count(css(".seeker[aria-pressed=true]")) == 1
}

test "a new puzzle asks before it replaces a half-played one, but not a blank or a won one" {
  set_time_limit(2m)
  tab = open_tab("/")
  make_fresh(tab, "New 5 × 5")
  child = first_blank(tab)
  tab.click(spot(child))
  saved = tab.stored(:local, save_name)
  tab.click("Puzzles")
  tab.click("New 6 × 6")
  expect is_asking(tab)
  tab.press("escape")
  wait(2s)
  expect not is_asking(tab) and tab.is_visible("New 6 × 6")
  tab.reload()
  expect tab.stored(:local, save_name) == saved
  expect tab.count(css(".spot")) == 25 and spots_saying(tab, "child") == child

  tab.click("Puzzles")
  tab.click("New 6 × 6")
  agree(tab)
  wait_for_puzzle(tab)
  expect tab.count(css(".spot")) == 36 and tab.is_disabled("Start over")

  make_fresh(tab, "New 5 × 5")
  win_by_hints(tab)
  tab.click("Make a fresh one")
  expect not is_asking(tab) and becomes_true(10s, () => tab.is_visible("Hint"))
}

test "it asks even if the fresh puzzle isn't the one that's open" {
  tab = open_tab("/")
  make_fresh(tab, "New 5 × 5")
  crossed = first_blank(tab)
  tab.right_click(spot(crossed))
  open_puzzle(tab, "Single file")
  tab.click("Puzzles")
  tab.click("New 5 × 5")
  expect is_asking(tab)
  decline(tab)
  wait(2s)
  tab.click("A fresh plain")
  expect spots_saying(tab, "crossed out") == crossed
}
