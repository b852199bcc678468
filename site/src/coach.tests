import test_tabs { BrowserTab, css, open_tab }
import ./book
import ./hint
import ./marks { Marks }
import ./names
import ./playing {
  advice_in, agree, click_spots, hear, open_puzzle, reach_supposing, spot, spots_saying,
}
import ./progress { Progress }

with test_tabs

test "hints walk through the first puzzle" {
  tab = open_tab("/")
  tab.click("Hint")
  expect advice_in(tab) == "Row A holds nobody. So A2, A3 and A4 are empty."
  expect spots_saying(tab, "ringed") == "A2 A3 A4" and spots_saying(tab, "crossed out") == ""
  tab.click("Cross them out")
  expect spots_saying(tab, "ringed") == "" and spots_saying(tab, "crossed out") == "A2 A3 A4"

  // This hint is about Ada, so it goes back to her view.
  tab.click(spot("D1"))
  tab.press("h")
  expect advice_in(tab).starts_with("Ada sees only 1, so all 3 must fit on 1 sight line.")
  expect spots_saying(tab, "ringed") == "B1 B3 B4 C1 C2 C4 D2 D3"
  expect tab.texts(css("figcaption b")) == ["Ada’s view"]

  for _ in 0..5 { tab.press("h") }
  expect tab.is_visible("Found them all!") and spots_saying(tab, "child") == "B2 C3 D4"
}

test "a hint stays while it's followed by hand, and goes at any other mark or puzzle" {
  tab = open_tab("/")
  tab.click("Hint")
  tab.right_click(spot("A2"))
  expect spots_saying(tab, "ringed") == "A3 A4"
  click_spots(tab, "C1")
  expect spots_saying(tab, "ringed") == ""

  tab.click("Hint")
  expect advice_in(tab) == "The mark at C1 is wrong."
  tab.click("Rub it out")
  expect spots_saying(tab, "child") == ""

  tab.click("Start over")
  agree(tab)
  tab.click("Hint")
  open_puzzle(tab, "Two queues")
  expect spots_saying(tab, "ringed") == ""
}

test "placing everyone wrongly, or too many, gets a word of explanation" {
  tab = open_tab("/")
  click_spots(tab, "B2 C3 C4")
  expect advice_in(tab) == "That’s everyone placed, but the clues don’t all agree yet."
  click_spots(tab, "D4")
  expect advice_in(tab) == "That’s more children than are playing."
}

test "holding H down gives just one hint" {
  tab = open_tab("/")
  tab.key_down("h")
  for _ in 0..3 { tab.key_repeat("h") }
  tab.key_up("h")
  expect spots_saying(tab, "ringed") == "A2 A3 A4" and spots_saying(tab, "crossed out") == ""
}

// Wins the first puzzle, when it's the only one left in the book.
fn finish_book(fresh_chart: Str) -> BrowserTab {
  tab = open_tab("/")
  solved = book.levels[1..].map(level => level.title)
  hear(tab, Progress { solved, fresh_chart })
  click_spots(tab, "B2 C3 D4")
  tab
}

test "the end of the book offers a fresh puzzle, unless that would replace an unfinished one" {
  tab = finish_book("")
  expect advice_in(tab) == "That’s every puzzle in the book." and tab.is_visible("Make a fresh one")
  tab.close()

  later = finish_book(book.levels[1].chart)
  later.click("Next puzzle")
  expect later.texts(css("h2")) == ["A fresh plain"]
}

test "the labels give what a hint supposes, until it's followed" {
  tab = open_tab("/")
  reach_supposing(tab)
  expect spots_saying(tab, "supposed child") == "A4 A5"
  expect spots_saying(tab, "supposed empty") == "B4 E1 E5"
  expect spots_saying(tab, "supposed") == "A4 A5 B4 E1 E5"
  expect tab.texts(css(".total")) == ["4 of 8 children placed"]
  tab.click("Cross it out")
  expect spots_saying(tab, "supposed") == ""
}

test "all through a game, the labels suppose just what the hint does" {
  set_time_limit(3m)
  level = book.levels[each(12, 13, 17)]
  (tab, given) = (open_tab("/"), level.puzzle())
  open_puzzle(tab, level.title)
  var known = Marks()
  while not tab.is_visible("Found them all!") {
    next = hint.about(given, known) else panic("there's always a hint")
    tab.press("h")
    supposed = given.plain.spots.filter(place => next.imagined.at(place) != :blank)
    expect tab.count(css(".spot[aria-label*=supposed]")) == supposed.size
    for place in supposed {
      words = if next.imagined.at(place) == :child { "supposed child" } else { "supposed empty" }
      expect tab.name_of(spot(names.spot(place))).contains(words)
    }

    tab.press("h")
    expect tab.count(css(".spot[aria-label*=supposed]")) == 0
    known.set_all(next.spots, next.mark)
  }
}
