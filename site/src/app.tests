import test_tabs { css, open_tab }
import ./playing { click_spots, open_puzzle, spot, spots_saying }

with test_tabs

test "a click places a child, a right click crosses out, and doing either again undoes it" {
  tab = open_tab("/")
  click_spots(tab, "B2 C1")
  tab.right_click(spot("C1"))
  tab.right_click(spot("D3"))
  expect spots_saying(tab, "child") == "B2" and spots_saying(tab, "crossed out") == "C1 D3"
  tab.click(spot("B2"))
  tab.right_click(spot("D3"))
  expect spots_saying(tab, "child") == "" and spots_saying(tab, "crossed out") == "C1"
}

test "who is hidden depends on which seeker is selected" {
  tab = open_tab("/")
  click_spots(tab, "B2 D4 D2 C4")
  expect spots_saying(tab, "hidden from Ada") == "D4"
  expect spots_saying(tab, "seen by Ada") == "B2 C4 D2"
  tab.click(spot("D1"))
  expect spots_saying(tab, "hidden from Bo") == "D4"
  tab.click(spot("D2"))
  expect spots_saying(tab, "seen by Bo") == "B2 C4 D4"
}

test "a row's count shows when it's met and when it's passed" {
  tab = open_tab("/")
  expect tab.texts(css(".row-counts .met")) == ["0"]
  tab.click(spot("A3"))
  expect tab.name_of(css(".row-counts .over")) == "Row A holds 0, with 1 marked"

  open_puzzle(tab, "Counting to ten")
  click_spots(tab, "B1 E1 C1 C2 C3")
  expect tab.texts(css(".row-counts > div")) == ["", "2", "2", "", "1"]
  expect tab.texts(css(".count.short")) == ["2"] and tab.texts(css(".count.met")) == ["1"]
  expect tab.name_of(css(".count.over")) == "Row C holds 2, with 3 marked"
}

test "the puzzle is won when every clue is met, and the children then stay put" {
  tab = open_tab("/")
  click_spots(tab, "B2 C3")
  expect not tab.is_visible("Found them all!")
  click_spots(tab, "D4")
  expect tab.is_visible("Found them all!")
  click_spots(tab, "D4 B1")
  expect spots_saying(tab, "child") == "B2 C3 D4"
}

test "a won puzzle takes no crosses either, from a right click, a drag, a key or a hint" {
  tab = open_tab("/")
  click_spots(tab, "B2 C3 D4")
  tab.right_click(spot("B2"))
  tab.drag(spot("B3"), spot("B4"))
  tab.press_in(spot("C1"), "x")
  for _ in 0..2 { tab.press("h") }
  expect spots_saying(tab, "child") == "B2 C3 D4" and spots_saying(tab, "crossed out") == ""
}

test "no run of clicks, keys and reloads breaks the page" {
  set_time_limit(3m)
  open_tab("/").run_random_steps(120)
}
