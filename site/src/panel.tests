import test_tabs { css, open_tab }
import ./playing { click_spots, open_puzzle }

with test_tabs

test "the panel counts the children, and counts each seeker's lines once" {
  tab = open_tab("/")
  expect tab.texts(css(".total")) == ["0 of 3 children placed"]
  expect tab.texts(css(".seeker")) == ["Ada sees 1 0 so far", "Bo sees 3 0 so far"]

  // These two are in line for Ada, and apart for Bo.
  click_spots(tab, "B2 D4")
  expect tab.texts(css(".total")) == ["2 of 3 children placed"]
  expect tab.texts(css(".seeker")) == ["Ada sees 1 1 seen", "Bo sees 3 2 so far"]

  click_spots(tab, "D2 D3")
  expect tab.texts(css(".total.over")) == ["4 of 3 children placed"]
  expect tab.texts(css(".seeker")) == ["Ada sees 1 2 over", "Bo sees 3 2 so far"]
}

test "a puzzle opens on the seeker who sees the fewest, and the list selects another" {
  tab = open_tab("/")
  open_puzzle(tab, "Second opinion")
  expect tab.texts(css(".seeker[aria-pressed=true] .name")) == ["Bo"]
  tab.click("Ada sees 4 0 so far")
  expect tab.texts(css("figcaption b")) == ["Ada’s view"]
}

test "the third seeker doesn't stay selected in a puzzle that has one" {
  tab = open_tab("/")
  open_puzzle(tab, "Knight’s move")
  tab.click("Cleo sees 2 0 so far")
  open_puzzle(tab, "Two queues")
  expect tab.texts(css("figcaption b")) == ["Ada’s view"]
}
