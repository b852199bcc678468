import test_tabs { css, open_tab }
import ./playing { click_spots, open_puzzle, spots_saying }

with test_tabs

test "each puzzle keeps its marks, and a reload comes back to the one that was open" {
  tab = open_tab("/")
  click_spots(tab, "B2")
  open_puzzle(tab, "Tight squeeze")
  expect spots_saying(tab, "child") == ""
  click_spots(tab, "C2 D2")
  tab.reload()
  expect tab.is_visible("Puzzle 5 of 18") and spots_saying(tab, "child") == "C2 D2"
  open_puzzle(tab, "Single file")
  expect spots_saying(tab, "child") == "B2"
}

test "a win is ticked off, and Next passes over the puzzles that are solved" {
  tab = open_tab("/")
  open_puzzle(tab, "Two queues")
  click_spots(tab, "A3 B3 D1 D2")
  open_puzzle(tab, "Single file")
  click_spots(tab, "B2 C3 D4")
  tab.click("Next puzzle")
  expect tab.is_visible("Puzzle 3 of 18")
  tab.click("Puzzles")
  expect tab.is_visible("2 of 18 solved")
  expect tab.texts(css(".tile.solved b")) == ["Single file", "Two queues"]
}

test "Next goes round from the last puzzle to the first that's unsolved" {
  tab = open_tab("/")
  click_spots(tab, "B2 C3 D4")
  open_puzzle(tab, "Nowhere to hide")
  click_spots(tab, "A5 A6 B2 B3 B4 C2 C3 C4 C6 D2 D5 E2 E4 E6 G2 G5")
  tab.click("Next puzzle")
  expect tab.texts(css("h2")) == ["Two queues"]
}

test "two tabs can play different puzzles without losing each other's work" {
  (first, second) = (open_tab("/"), open_tab("/"))
  open_puzzle(second, "Two queues")
  click_spots(first, "B2")
  click_spots(second, "A3")
  click_spots(first, "C3")
  expect spots_saying(first, "child") == "B2 C3"
  first.reload()
  expect spots_saying(first, "child") == "A3"
}
