import test_tabs { BrowserTab, css, open_tab }
import ./playing { click_spots, open_puzzle, spot }

with test_tabs

test "the horizon shows the front child of each line, from the selected seeker's spot" {
  tab = open_tab("/")
  expect tab.name_of(css("#horizon")) == "On the horizon: nobody yet"
  expect tab.texts(css("figcaption")) == ["Ada’s view “I can see 1 of you!”"]
  click_spots(tab, "D4 C3 D2")
  expect tab.name_of(css("#horizon")) == "On the horizon: C3 with 1 behind and D2"

  tab.click(spot("D1"))
  expect tab.name_of(css("#horizon")) == "On the horizon: C3 and D2 with 1 behind"
  expect tab.texts(css("figcaption")) == ["Bo’s view “I can see 3 of you!”"]
}

test "the description counts everyone who's behind the front child" {
  tab = open_tab("/")
  click_spots(tab, "A2 A3 A4")
  expect tab.name_of(css("#horizon")) == "On the horizon: A2 with 2 behind"
}

fn adas_view() -> BrowserTab {
  tab = open_tab("/")
  open_puzzle(tab, "Nowhere to hide")
  click_spots(tab, "A5 A6 B2 B3 B4 C2 A2")
  tab
}

test "the horizon names its children from left to right" {
  expect adas_view().name_of(css("#horizon"))
    == "On the horizon: A5 with 1 behind, B4, B3 and B2 with 1 behind"
}

fn line_named(tab: BrowserTab) -> Text { tab.texts(css(".sight-line")).join("") }

test "pointing at a spot names its sight line, nearest first" {
  tab = adas_view()
  expect line_named(tab) == ""
  tab.hover(spot("C6"))
  expect line_named(tab) == "Sight line: B4 and C6"
  tab.hover(spot("C3"))
  expect line_named(tab) == "Sight line: C3, E4 and G5"
  tab.hover("Hint")
  expect line_named(tab) == ""
}

type Way = hover_spot | focus_spot | tap_spot | hover_track | tap_track

test "a sight line is named however it's pointed at, and whatever is on it" {
  set_time_limit(3m)
  (way, children) = (each(Way.all), each("", "B3", "B2 C3 D4"))
  tab = open_tab("/")
  tab.resize(375, 700)

  // Bo's diagonal runs against reading order, and is in the middle of his view.
  click_spots(tab, "{children} D1")
  match way {
    :hover_spot => tab.hover(spot("A4"))
    :focus_spot => tab.focus(spot("B3"))
    :tap_spot => tab.tap(spot("C2"))
    :hover_track => tab.point_at(css("#horizon"), 187.0, 130.0)
    :tap_track => {
      tab.finger_down(css("#horizon"), 187.0, 130.0)
      tab.finger_up()
    }
  }

  expect line_named(tab) == "Sight line: C2, B3 and A4"
}

test "the horizon takes firm and trial children together, and tells them apart" {
  tab = open_tab("/")
  click_spots(tab, "C3 B1")
  tab.click("Suppose")
  click_spots(tab, "B2 C1 A4")
  expect tab.name_of(css("#horizon"))
    == "On the horizon: A4 (trial), B2 (trial) with 1 behind and B1 with 1 behind"
}
