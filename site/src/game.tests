import random
import test_tabs { BrowserTab, becomes_true, css, open_tab }
import ./helpers { marked, marks_on, spots }
import ./marks { Marks }
import ./playing {
  agree, click_spots, decline, hear, is_asking, miss, open_page, open_puzzle, saved_in, spot,
  spots_saying, wait_for_puzzle,
}

with test_tabs

test "a tab that missed a save doesn't rub out the marks that were saved" {
  tab = open_page(saved: Progress {})
  miss(tab, Progress { marks: marks_on("Single file", marked("C3", nobody: "B1")) })
  click_spots(tab, "B2")
  expect spots_saying(tab, "child") == "C3" and spots_saying(tab, "crossed out") == "B1"
}

test "winning a fresh puzzle that has been replaced doesn't tick off the new one" {
  tab = open_page(saved: Progress { last_opened: fresh_title, fresh_chart: book.levels[0].chart })
  click_spots(tab, "B2 C3")
  miss(tab, Progress { last_opened: fresh_title, fresh_chart: book.levels[8].chart })
  click_spots(tab, "D4")
  tab.click("Puzzles")
  expect tab.count(css(".tile.solved")) == 0
  expect tab.texts(css(".total")) == ["0 of 9 children placed"]
}

type Play = click | right_click | key | drag | hint | undo | redo | start_over

// Leaves a child at B2, something to undo and to redo, and a hint to follow.
fn mid_game() -> BrowserTab {
  tab = open_page(saved: Progress { last_opened: fresh_title, fresh_chart: book.levels[0].chart })
  click_spots(tab, "B2 C3")
  tab.click("Undo")
  tab.click("Hint")
  tab
}

fn make(tab: BrowserTab, play: Play) {
  match play {
    :click => tab.click(spot("C3"))
    :right_click => tab.right_click(spot("C1"))
    :key => tab.press_in(spot("C1"), "x")
    :drag => tab.drag(spot("B2"), spot("B3"))
    :hint => tab.click("Cross them out")
    :undo => tab.click("Undo")
    :redo => tab.click("Redo")
    :start_over => {
      tab.click("Start over")
      agree(tab)
    }
  }
}

test "no move changes a puzzle that the player hasn't seen as it now stands" {
  set_time_limit(2m)
  (play, is_replaced) = (each(Play.all), each(false, true))
  tab = mid_game()
  var newer = saved_in(tab)
  if is_replaced {
    newer.fresh_chart = book.levels[8].chart
  } else {
    newer.marks[fresh_title] = marked("B2 D4")
  }

  miss(tab, newer)
  make(tab, play)
  expect saved_in(tab) == newer
}

test "every move is still saved when the missed save was of another puzzle" {
  set_time_limit(2m)
  play = each(Play.all)
  tab = mid_game()
  var newer = saved_in(tab)
  newer.marks["Two queues"] = marked("A3")
  miss(tab, newer)
  make(tab, play)
  expect saved_in(tab).marks_for("Two queues") == marked("A3")
  expect saved_in(tab).marks_for(fresh_title) == match play {
    :click | :redo => marked("B2 C3")
    :right_click | :key => marked("B2", nobody: "C1")
    :drag => marked("B2", nobody: "B3")
    :hint => marked("B2", nobody: "A2 A3 A4")
    :undo | :start_over => Marks()
  }
}

test "marks that couldn't be saved are saved by the next move that can be" {
  tab = open_page(saved: Progress {})
  click_spots(tab, "B2")
  tab.set_storage_full(true)
  click_spots(tab, "C3")
  tab.set_storage_full(false)
  click_spots(tab, "C4")
  expect saved_in(tab).marks_for("Single file") == marked("B2 C3 C4")
}

// B2, C3 and D4 win this fresh puzzle. Its earlier win says nothing about its marks now.
fn with_fresh(made: Marks) -> Progress {
  Progress {
    last_opened: fresh_title,
    marks: marks_on(fresh_title, made),
    solved: [fresh_title],
    fresh_chart: book.levels[0].chart,
  }
}

type News = heard | missed | during_question | during_search

test "a new puzzle asks just when it would take unfinished marks, whenever they were saved" {
  set_time_limit(3m)
  news = each(News.all)
  (made, is_unfinished) = each(
    (Marks(), false),
    (marked("B2 C3 D4", nobody: "A2"), false),
    (marked("", nobody: "A2"), true),
    (marked("B2 C3 C4"), true),
  )

  tab = open_page(saved: with_fresh(if news == :during_question { marked("B1") } else { Marks() }))
  newer = with_fresh(made)
  if news == :heard { hear(tab, newer) }
  if news == :missed { miss(tab, newer) }
  loop {
    tab.click("Puzzles")
    tab.click(if news == :during_search { "New 7 × 7" } else { "New 5 × 5" })

    // A lucky search is over in its first frame, before another tab could save.
    if news != :during_search or tab.is_visible("Counting to 100…") { break }
  }

  if news is :during_question | :during_search { hear(tab, newer) }
  if news == :during_question { agree(tab) }
  expect becomes_true(10s, () => is_asking(tab) or tab.count(css("dialog")) == 0)
  expect is_asking(tab) == is_unfinished
  if is_unfinished { decline(tab) }
  expect (saved_in(tab) == newer) == is_unfinished
}

test "Start over only clears the marks that it asked about" {
  set_time_limit(2m)
  (is_heard, is_replaced) = (each(true, false), each(false, true))
  tab = mid_game()
  var newer = saved_in(tab)
  if is_replaced {
    newer.fresh_chart = book.levels[8].chart
  } else {
    newer.marks[fresh_title] = marked("B2 D4")
  }

  tab.click("Start over")
  if is_heard { hear(tab, newer) } else { miss(tab, newer) }
  agree(tab)
  expect saved_in(tab) == newer and is_asking(tab)
  agree(tab)
  expect saved_in(tab).marks_for(fresh_title) == Marks() and not is_asking(tab)
  tab.click("Undo")
  expect saved_in(tab) == newer and tab.is_disabled("Undo")
}

table Interruption           | keeps_history: Bool {
  same_puzzle_chosen         | true
  other_tab_opens_it         | true
  other_tab_wins_another     | true
  missed_move_on_another     | true
  reload                     | false
  away_and_back              | false
  new_puzzle                 | false
  other_tab_marks_it         | false
  other_tab_marks_and_undoes | false
  other_tab_replaces_it      | false
  missed_move_on_it          | false
}

fn interrupt(tab: BrowserTab, interruption: Interruption) {
  var newer = saved_in(tab)
  match interruption {
    :same_puzzle_chosen => open_puzzle(tab, fresh_title)
    :other_tab_opens_it => open_puzzle(open_tab("/"), fresh_title)
    :other_tab_wins_another => {
      other = open_tab("/")
      open_puzzle(other, "Single file")
      click_spots(other, "B2 C3 D4")
    }
    :reload => tab.reload()
    :away_and_back => for chosen in ["Two queues", fresh_title] { open_puzzle(tab, chosen) }
    :new_puzzle => {
      tab.click("Puzzles")
      tab.click("New 5 × 5")
      agree(tab)
      wait_for_puzzle(tab)
    }
    :other_tab_marks_it => click_spots(open_tab("/"), "D4")
    :other_tab_marks_and_undoes => click_spots(open_tab("/"), "D4 D4")
    :other_tab_replaces_it => hear(tab, Progress { ..newer, fresh_chart: book.levels[8].chart })
    :missed_move_on_another | :missed_move_on_it => {
      played = if interruption == :missed_move_on_it { fresh_title } else { "Two queues" }
      newer.marks[played] = marked("A3")
      miss(tab, newer)

      // The page finds out as it saves the first of these.
      for key in ["ctrl+shift+z", "ctrl+z"] { tab.press(key) }
    }
  }
}

test "Undo and Redo go just when the puzzle is left, or another tab changes it" {
  set_time_limit(3m)
  (interruption, tab) = (each(Interruption.all), mid_game())
  interrupt(tab, interruption)
  expect tab.is_enabled("Undo") == interruption.keeps_history
  expect tab.is_enabled("Redo") == interruption.keeps_history
  if not interruption.keeps_history { return }
  tab.click("Redo")
  expect saved_in(tab).marks_for(fresh_title) == marked("B2 C3")
}

test "a first visit's Undo outlasts choosing its puzzle, and another tab's new one" {
  tab = open_tab("/")
  click_spots(tab, "B2")
  open_puzzle(tab, "Single file")
  hear(tab, Progress { ..saved_in(tab), fresh_chart: book.levels[8].chart })
  expect tab.is_enabled("Undo")
}

test "a first move can be undone, though it's how the page learns of a missed save" {
  tab = open_page(saved: Progress {})
  miss(tab, Progress { marks: marks_on("Two queues", marked("A3")) })
  click_spots(tab, "B2")
  expect tab.is_enabled("Undo")
}

// A fresh puzzle with a firm child at B2, and a trial with crosses. One at C3 breaks a clue.
fn with_trial(crosses: Str) -> Progress {
  var made = with_fresh(marked("B2"))
  made.keep(
    copy made,
    fresh_title,
    made.work_on(fresh_title).begun().painted(spots(crosses), :nobody),
    false,
  )
  made
}

test "no move or ending overwrites a trial that the player hasn't seen as it now stands" {
  set_time_limit(2m)
  tab = open_page(saved: with_trial("C3"))
  miss(tab, with_trial("C3 C4"))
  tab.click(each("Keep", "Drop", "Rule it out", spot("D4")))
  expect saved_in(tab) == with_trial("C3 C4") and spots_saying(tab, "a trial mark") == "C4"
  expect tab.is_disabled("Undo")
}

test "a tab that missed the start of a trial makes no firm mark" {
  tab = open_page(saved: with_fresh(marked("B2")))
  miss(tab, with_trial(""))
  click_spots(tab, "C3")
  expect saved_in(tab) == with_trial("") and tab.is_visible("Drop")
}

test "Start over and a new puzzle ask again if another tab adds to the trial meanwhile" {
  set_time_limit(2m)
  tab = open_page(saved: with_trial("C3"))
  for button in each(["Start over"].list(), ["Puzzles", "New 5 × 5"].list()) { tab.click(button) }
  if each(true, false) { hear(tab, with_trial("C3 C4")) } else { miss(tab, with_trial("C3 C4")) }
  agree(tab)
  expect becomes_true(10s, () => is_asking(tab))
  decline(tab)
  expect saved_in(tab) == with_trial("C3 C4")
}

test "no run of moves in two tabs changes a firm mark, or ticks a puzzle off, before a trial ends" {
  set_time_limit(3m)
  var rng = random.new(each(0..3))
  tabs = [open_page(saved: Progress {}), open_tab("/")]
  click_spots(tabs[0], "B2")
  tabs[0].right_click(spot("A2"))
  tabs[0].click("Suppose")
  tabs[1].click(spot("C3"))
  tabs[1].reload()
  places = "A2 A3 B1 B2 C3 C4 D4 D4".words().list()
  for _ in 0..30 {
    (tab, place) = (tabs[rng.below(2)], spot(places[rng.below(places.size)]))
    match rng.below(6) {
      0 | 1 => tab.click(place)
      2 => tab.right_click(place)
      3 => tab.drag(place, spot("C2"))
      else => tab.press(["h", "h", "s", "ctrl+z", "ctrl+shift+z"][rng.below(5)])
    }

    now = saved_in(tab)
    expect now.marks_for("Single file") == marked("B2", nobody: "A2") and now.solved.is_empty()
    expect spots_saying(tab, "the supposition") == "C3"
  }

  tabs[0].click("Drop")
  expect saved_in(tabs[1])
    == Progress { marks: marks_on("Single file", marked("B2", nobody: "A2")) }
}
