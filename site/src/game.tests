import json
import test_tabs { BrowserTab, css, open_blank_tab }
import ./helpers { marked }
import ./playing { click_spots, spots_saying }

with test_tabs

fn open_with(saved: Progress) -> BrowserTab {
  tab = open_blank_tab()
  tab.store(:local, "progress", json.encode(saved))
  tab.visit("/")
  tab
}

// Another tab saves, and the news doesn't reach this one.
fn miss(tab: BrowserTab, saved: Progress) {
  tab.store(:local, "progress", json.encode(saved), is_heard: false)
}

fn marks_on(title: Str, made: Marks) -> Map<Text, Marks> { Map.of([made], it => (title, it)) }

test "a tab that missed a save doesn't rub out the marks that were saved" {
  tab = open_with(Progress {})
  miss(tab, Progress { marks: marks_on("Single file", marked("C3", nobody: "B1")) })
  click_spots(tab, "B2")
  expect spots_saying(tab, "child") == "C3" and spots_saying(tab, "crossed out") == "B1"
}

test "winning a fresh puzzle that has been replaced doesn't tick off the new one" {
  tab = open_with(Progress { last_opened: fresh_title, fresh_chart: book.levels[0].chart })
  click_spots(tab, "B2 C3")
  miss(tab, Progress { last_opened: fresh_title, fresh_chart: book.levels[8].chart })
  click_spots(tab, "D4")
  tab.click("Puzzles")
  expect tab.count(css(".tile.solved")) == 0
  expect tab.texts(css(".total")) == ["0 of 9 children placed"]
}
