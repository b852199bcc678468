import test_tabs { css, open_tab }
import ./helpers
import ./playing { advice_in, open_puzzle, spots_saying }

test "the example is as its caption says" {
  expect example().puzzle.total == 4 and example().puzzle.sightings == [3]
  expect example().children().filter(child => example().is_hidden(child)) == helpers.spots("A4")
}

test "the help opens by button or key, and keys don't reach the game behind it" with test_tabs {
  tab = open_tab("/")
  tab.click("How to play")
  expect tab.has_text(css("dialog"), "Look from Bo’s spot")
  tab.press("h")
  tab.press("escape")
  expect tab.count(css("dialog")) == 0 and spots_saying(tab, "ringed") == ""
  tab.press("?")
  expect tab.count(css("dialog")) == 1
}

test "? lists the keys in a laptop's window that's zoomed to 200%" with test_tabs {
  tab = open_tab("/")
  tab.resize(683, 384)
  tab.press("?")
  expect tab.is_visible("On the plain, the arrow keys move, Space marks and X crosses out.")
}

test "the help says the same in a window of any width" with test_tabs {
  tab = open_tab("/")
  tab.press("?")
  in_full = tab.texts(css("dialog"))
  for width in [320, 480, 767, 768, 1920] {
    tab.resize(width, 640)
    expect tab.texts(css("dialog")) == in_full and not tab.overflows_horizontally(css("dialog"))
  }
}

test "the help and puzzle 13's tip explain a trial, and the help lists its key" with test_tabs {
  tab = open_tab("/")
  open_puzzle(tab, "Just suppose")
  tip = advice_in(tab)
  tab.press("?")
  for button in ["Suppose", "Keep", "Drop", "Rule it out"] {
    expect tip.contains(button) and tab.has_text(css("dialog"), button)
  }

  expect tab.has_text(css("dialog dl"), "Suppose, to begin a trial")
}

test "the help says how to send a puzzle" with test_tabs {
  tab = open_tab("/")
  tab.press("?")
  expect tab.has_text(css("dialog"), "press Copy link in the list of puzzles")
}
