import test_tabs { css, open_tab }
import ./playing { click_spots, spot }

with test_tabs

test "the horizon shows the front child of each line, from the selected seeker's spot" {
  tab = open_tab("/")
  expect tab.name_of(css("#horizon")) == "On the horizon: nobody yet"
  expect tab.texts(css("figcaption")) == ["Ada’s view “I can see 1 of you!”"]
  click_spots(tab, "D4 C3 D2")
  expect tab.name_of(css("#horizon")) == "On the horizon: C3 with 1 behind and D2"

  tab.click(spot("D1"))
  expect tab.name_of(css("#horizon")) == "On the horizon: C3 and D2 with 1 behind"
  expect tab.texts(css("figcaption")) == ["Bo’s view “I can see 3 of you!”"]
}

test "the description counts everyone who's behind the front child" {
  tab = open_tab("/")
  click_spots(tab, "A2 A3 A4")
  expect tab.name_of(css("#horizon")) == "On the horizon: A2 with 2 behind"
}
