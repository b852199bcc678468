import test_tabs { css, open_tab }
import ./playing { click_spots, open_puzzle, sums_in }

with test_tabs

test "the panel counts the children, and counts each seeker's lines once" {
  tab = open_tab("/")
  expect tab.texts(css(".total")) == ["0 of 3 children placed"]
  expect tab.texts(css(".seeker")) == ["Ada sees 1 0 so far", "Bo sees 3 0 so far"]

  // These two are in line for Ada, and apart for Bo.
  click_spots(tab, "B2 D4")
  expect tab.texts(css(".total")) == ["2 of 3 children placed"]
  expect tab.texts(css(".seeker")) == ["Ada sees 1 1 seen", "Bo sees 3 2 so far"]

  click_spots(tab, "D2 D3")
  expect tab.texts(css(".total.over")) == ["4 of 3 children placed"]
  expect tab.texts(css(".seeker")) == ["Ada sees 1 2 over", "Bo sees 3 2 so far"]
}

test "a puzzle opens on the seeker who sees the fewest, and the list selects another" {
  tab = open_tab("/")
  open_puzzle(tab, "Second opinion")
  expect tab.texts(css(".seeker[aria-pressed=true] .name")) == ["Bo"]
  tab.click("Ada sees 4 0 so far")
  expect tab.texts(css("figcaption b")) == ["Ada’s view"]
}

test "the third seeker doesn't stay selected in a puzzle that has one" {
  tab = open_tab("/")
  open_puzzle(tab, "Knight’s move")
  tab.click("Cleo sees 2 0 so far")
  open_puzzle(tab, "Two queues")
  expect tab.texts(css("figcaption b")) == ["Ada’s view"]
}

test "the sums follow the marks and the selected seeker, and have no room if they see too many" {
  tab = open_tab("/")
  open_puzzle(tab, "Nowhere to hide")
  expect sums_in(tab) == "Ada 0 of 11 hidden, room for 18, 16 to place"
  click_spots(tab, "A5 A6 B2 B3 B4 C2")
  expect sums_in(tab) == "Ada 2 of 11 hidden, room for 12, 10 to place"
  tab.press("2")
  expect sums_in(tab) == "Bo 2 of 4 hidden, room for 21, 10 to place"
  tab.press("1")
  click_spots(tab, "A1 B1")
  expect sums_in(tab) == "Ada 2 of 11 hidden, 8 to place"
}
