import test_tabs { css, open_tab }
import ./playing {
  click_spots, has_damage_notice, link_r, open_puzzle, save_name, spot, spots_saying, unread_name,
}

with test_tabs

test "each puzzle keeps its marks, and a reload comes back to the one that was open" {
  tab = open_tab("/")
  click_spots(tab, "B2")
  open_puzzle(tab, "Tight squeeze")
  expect spots_saying(tab, "child") == ""
  click_spots(tab, "C2 D2")
  tab.reload()
  expect tab.is_visible("Puzzle 5 of 18") and spots_saying(tab, "child") == "C2 D2"
  open_puzzle(tab, "Single file")
  expect spots_saying(tab, "child") == "B2"
}

test "a win is ticked off, and Next passes over the puzzles that are solved" {
  tab = open_tab("/")
  open_puzzle(tab, "Two queues")
  click_spots(tab, "A3 B3 D1 D2")
  open_puzzle(tab, "Single file")
  click_spots(tab, "B2 C3 D4")
  tab.click("Next puzzle")
  expect tab.is_visible("Puzzle 3 of 18")
  tab.click("Puzzles")
  expect tab.is_visible("2 of 18 solved")
  expect tab.texts(css(".tile.solved b")) == ["Single file", "Two queues"]
}

test "two tabs can play different puzzles without losing each other's work" {
  (first, second) = (open_tab("/"), open_tab("/"))
  open_puzzle(second, "Two queues")
  click_spots(first, "B2")
  click_spots(second, "A3")
  click_spots(first, "C3")
  expect spots_saying(first, "child") == "B2 C3"
  first.reload()
  expect spots_saying(first, "child") == "A3"
}

test "the page can be played when what was saved is damaged, or nothing can be saved" {
  tab = open_tab("/")
  tab.store(:local, save_name, `{"last_opened":"Gone","marks":{"Single file":{"points":[]}}}`)
  tab.reload()
  tab.set_storage_full(true)
  click_spots(tab, "B2 C3 D4")
  expect tab.is_visible("Found them all!")
}

test "one puzzle's damaged marks cost nothing else, and the page says that they were lost" {
  set_time_limit(2m)
  tab = open_tab("/")
  click_spots(tab, "B2 C3 D4")
  open_puzzle(tab, "Two queues")
  tab.right_click(spot("C1"))
  open_puzzle(tab, "Nowhere to hide")
  click_spots(tab, "A5 A6")
  damaged = tab.stored(:local, save_name)?.replace(`"nobody"`, each(`"banana"`, "banana"))
  tab.store(:local, save_name, damaged, is_heard: false)
  tab.reload()
  expect tab.is_visible("Puzzle 18 of 18") and spots_saying(tab, "child") == "A5 A6"
  expect has_damage_notice(tab)
  open_puzzle(tab, "Two queues")
  expect tab.is_disabled("Start over")
  click_spots(tab, "A3")

  tab.reload()
  expect not has_damage_notice(tab) and spots_saying(tab, "child") == "A3"
  open_puzzle(tab, "Single file")
  expect spots_saying(tab, "child") == "B2 C3 D4"
  open_puzzle(tab, "Nowhere to hide")
  expect spots_saying(tab, "child") == "A5 A6"
  tab.click("Puzzles")
  expect tab.is_visible("1 of 18 solved") and tab.stored(:local, unread_name) == damaged
}

test "marks that win are ticked off though their saved win is damaged, and Next goes on" {
  set_time_limit(2m)
  (is_open, tab) = (each(true, false), open_tab("/"))
  click_spots(tab, "B2 C3 D4")
  if not is_open { open_puzzle(tab, "Two queues") }
  damaged =
    tab.stored(:local, save_name)?.replace(`"solved":["Single file"]`, `"solved":["Single fil"]`)
  tab.store(:local, save_name, damaged, is_heard: false)
  tab.reload()
  expect has_damage_notice(tab)
  tab.click("Dismiss")
  if is_open { tab.click("Next puzzle") }
  expect tab.texts(css("h2")) == ["Two queues"]
  tab.click("Puzzles")
  expect tab.is_visible("1 of 18 solved") and tab.texts(css(".tile.solved b")) == ["Single file"]
}

test "a win that only its marks show stays ticked off after Start over" {
  tab = open_tab("/")
  click_spots(tab, "B2 C3 D4")
  unticked = tab.stored(:local, save_name)?.replace(`["Single file"]`, "[]")
  tab.store(:local, save_name, unticked, is_heard: each(true, false))
  tab.click("Start over")
  playing.agree(tab)
  tab.reload()
  tab.click("Puzzles")
  expect tab.is_visible("1 of 18 solved") and not has_damage_notice(tab)
}

test "losing all that was saved gets a notice that can be dismissed, and a first visit gets none" {
  tab = open_tab("/")
  expect not has_damage_notice(tab)
  tab.store(:local, save_name, `{oops`, is_heard: false)
  tab.reload()
  expect tab.is_visible("Puzzle 1 of 18")
    and tab.is_disabled("Start over")
    and has_damage_notice(tab)
  tab.click("Dismiss")
  click_spots(tab, "B2")
  expect not has_damage_notice(tab) and tab.stored(:local, unread_name) == `{oops`
}

test "every name is wholly inside its tile, however wide the window" {
  set_time_limit(2m)
  tab = open_tab(link_r)
  tab.click("Puzzles")
  for width in [375, 320, 340, 414, 540, 600, 768, 1280] {
    tab.resize(width, 700)
    (tiles, names) = (tab.bounding_boxes(css(".tile")), tab.bounding_boxes(css(".tile b")))
    expect tiles.size == 19
    for index, name in names {
      tile = tiles[index]
      expect tile.x <= name.x and name.x + name.width <= tile.x + tile.width
      expect tile.y <= name.y and name.y + name.height <= tile.y + tile.height
    }
  }
}
