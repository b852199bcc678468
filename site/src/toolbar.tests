import test_tabs { open_tab }
import ./playing {
  agree, click_spots, decline, is_asking, open_page, open_puzzle, spot, spots_saying,
}

with test_tabs

test "a finger crosses out with the Empty tool" {
  tab = open_page(has_touch: true, is_still: false)
  tab.tap(spot("B2"))
  tab.tap("Empty")
  tab.tap(spot("B3"))
  expect spots_saying(tab, "child") == "B2" and spots_saying(tab, "crossed out") == "B3"
}

test "starting over can be undone and redone, and doesn't take back a win" {
  tab = open_tab("/")
  expect tab.is_disabled("Undo") and tab.is_disabled("Redo") and tab.is_disabled("Start over")
  click_spots(tab, "B2 C3 D4")
  tab.click("Start over")
  agree(tab)
  expect spots_saying(tab, "child") == "" and not tab.is_visible("Found them all!")
  tab.press("ctrl+z")
  expect tab.is_visible("Found them all!")
  tab.press("ctrl+shift+z")
  expect spots_saying(tab, "child") == ""
  tab.click("Puzzles")
  expect tab.is_visible("1 of 18 solved")
}

test "Undo never reaches into another puzzle, or another tab's work" {
  (tab, other) = (open_tab("/"), open_tab("/"))
  click_spots(tab, "B2")
  click_spots(other, "C3")
  expect tab.is_disabled("Undo") and spots_saying(tab, "child") == "B2 C3"
  open_puzzle(other, "Two queues")
  expect other.is_disabled("Undo")
}

test "Start over asks first, and declining or Escape changes nothing" {
  tab = open_tab("/")
  open_puzzle(tab, "Nowhere to hide")
  click_spots(tab, "A5 A6 B2 C2")
  tab.click("Undo")
  tab.click("Start over")
  expect is_asking(tab)
  if each(true, false) { decline(tab) } else { tab.press("escape") }
  expect not is_asking(tab) and spots_saying(tab, "child") == "A5 A6 B2" and tab.is_enabled("Redo")

  tab.click("Start over")
  agree(tab)
  expect spots_saying(tab, "child") == ""
  tab.click("Undo")
  expect spots_saying(tab, "child") == "A5 A6 B2"
}

test "Undo outlasts choosing the open puzzle, and another tab's play on a different one" {
  tab = open_tab("/")
  open_puzzle(tab, "Nowhere to hide")
  click_spots(tab, "A5 A6 B2")
  tab.click("Start over")
  agree(tab)
  open_puzzle(tab, "Nowhere to hide")
  other = open_tab("/")
  open_puzzle(other, "Two queues")
  click_spots(other, "A3")
  expect tab.is_enabled("Undo")
  tab.click("Undo")
  expect spots_saying(tab, "child") == "A5 A6 B2" and spots_saying(other, "child") == "A3"
}
