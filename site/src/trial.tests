import test_tabs { BrowserTab, css, open_tab }
import ./playing {
  advice_in, agree, click_spots, decline, get_stuck, has_damage_notice, is_asking, make_fresh,
  open_puzzle, save_name, spot, spots_saying, stuck_crosses, sums_in, wait_for_puzzle,
}

with test_tabs

fn offered(tab: BrowserTab) -> List<Text> { tab.texts(css(".trial-buttons button")) }

// The children and the crosses, whether firm or not.
fn marks_in(tab: BrowserTab) -> (Text, Text) {
  (spots_saying(tab, "a child"), spots_saying(tab, "crossed out"))
}

// The supposition, and the other trial marks.
fn trial_in(tab: BrowserTab) -> (Text, Text) {
  (spots_saying(tab, "the supposition"), spots_saying(tab, "a trial mark"))
}

test "a trial locks the firm marks and its supposition, and counts with them" {
  tab = open_tab("/")
  get_stuck(tab)
  tab.click("Suppose")
  click_spots(tab, "A5 B3 A1 A5")
  for name in ["B3", "A1", "A5"] { tab.right_click(spot(name)) }
  expect marks_in(tab) == ("A5 B3 C3 D3 E3", stuck_crosses) and trial_in(tab) == ("A5", "")
  expect tab.name_of(spot("A1")) == "A1, crossed out, firm"
  expect tab.name_of(spot("A5")) == "A5, a child seen by Ada, the supposition"
  expect tab.texts(css(".total")) == ["5 of 8 children placed"]
  expect sums_in(tab) == "Ada 3 of 5 hidden, room for 3, 3 to place"
  expect advice_in(tab) == "You’re supposing that a child stands at A5. Mark what would follow."
  expect offered(tab) == ["Keep", "Drop"]

  // The clicks that changed nothing weren't steps.
  tab.click("Undo")
  expect trial_in(tab) == ("", "") and offered(tab) == ["Keep", "Drop"]
  tab.click("Undo")
  expect marks_in(tab) == ("B3 C3 D3 E3", stuck_crosses) and offered(tab) == ["Suppose"]
}

test "hints make trial marks until a clue breaks, and ruling out is one step" {
  tab = open_tab("/")
  get_stuck(tab)
  tab.click("Suppose")
  click_spots(tab, "A5")
  tab.click("Hint")
  expect spots_saying(tab, "ringed") == "A4" and spots_saying(tab, "supposed") == ""
  tab.click("Place the child")
  expect trial_in(tab) == ("A5", "A4")
  tab.click("Hint")
  tab.click("Cross them out")
  expect trial_in(tab) == ("A5", "A4 B4 E1 E5")
  expect advice_in(tab) == "A clue is broken: there’s too little cover for Ada to see only 3."
  expect sums_in(tab) == "Ada 4 of 5 hidden, room for 1, 2 to place" and tab.is_disabled("Hint")
  tab.click("Rule it out")
  expect marks_in(tab) == ("B3 C3 D3 E3", stuck_crosses.replace("A2", "A2 A5"))
  expect trial_in(tab) == ("", "") and offered(tab) == ["Suppose"]
  tab.click("Undo")
  expect trial_in(tab) == ("A5", "A4 B4 E1 E5") and offered(tab) == ["Keep", "Drop", "Rule it out"]
}

test "Try it begins a trial, which outlasts a reload and shows in another tab" {
  set_time_limit(2m)
  tab = open_tab("/")
  get_stuck(tab)
  tab.click("Hint")
  tab.click("Try it")
  expect trial_in(tab) == ("A5", "") and spots_saying(tab, "supposed") == ""
  tab.click("Undo")
  expect offered(tab) == ["Suppose", "Try it"]
  tab.click("Redo")
  tab.right_click(spot("E1"))
  open_puzzle(tab, "Single file")
  tab.reload()
  expect offered(tab) == ["Suppose"] and marks_in(tab) == ("", "")
  open_puzzle(tab, "Just suppose")
  other = open_tab("/")
  for shown in [tab, other] {
    expect trial_in(shown) == ("A5", "E1") and marks_in(shown).0 == "A5 B3 C3 D3 E3"
  }

  other.click("Drop")
  for shown in [tab, other] {
    expect marks_in(shown) == ("B3 C3 D3 E3", stuck_crosses) and offered(shown) == ["Suppose"]
  }
}

test "a hint doesn't cross into a trial, or out of one" {
  tab = open_tab("/")
  get_stuck(tab)
  click_spots(tab, "A5")
  tab.click("Hint")
  expect advice_in(tab) == "The mark at A5 is wrong." and offered(tab) == ["Suppose"]
  tab.click("Suppose")
  tab.press("h")
  expect advice_in(tab) == "Your firm marks are locked. Mark one spot as your supposition."
  expect spots_saying(tab, "ringed") == ""

  click_spots(tab, "A4")
  tab.click("Hint")
  expect spots_saying(tab, "ringed") == "B4 E1 E5"
  tab.click("Keep")
  expect spots_saying(tab, "ringed") == ""
}

test "dropping what a hint supposed doesn't bring the hint back" {
  tab = open_tab("/")
  get_stuck(tab)
  for button in ["Hint", "Try it", "Drop"] { tab.click(button) }
  expect spots_saying(tab, "supposed") == "" and offered(tab) == ["Suppose"]
}

test "a trial can be played by keys alone" {
  tab = open_tab("/")
  get_stuck(tab)
  tab.focus(spot("A4"))
  for key in "s right space h h h h h".words() { tab.press(key) }
  expect trial_in(tab) == ("A5", "A4 B4 E1 E5")

  // These go past three seekers, two tools, Undo, Start over, Keep and Drop.
  for key in ("tab ".repeat(10) + "enter").words() { tab.press(key) }
  expect marks_in(tab) == ("B3 C3 D3 E3", stuck_crosses.replace("A2", "A2 A5"))
  tab.press("tab")
  expect tab.is_focused("Suppose")
}

test "the keys can reach Try it, and go on from Hint once it's disabled" {
  tab = open_tab("/")
  get_stuck(tab)
  tab.focus("Hint")
  for key in "enter shift+tab enter tab tab tab enter enter enter enter".words() { tab.press(key) }
  expect trial_in(tab) == ("A5", "A4 B4 E1 E5") and tab.is_disabled("Hint")
  tab.press("shift+tab")
  expect tab.is_focused("Rule it out")
}

test "a trial that meets every clue doesn't win until it's kept" {
  tab = open_tab("/")
  click_spots(tab, "B2")
  tab.press("s")
  click_spots(tab, "C3 D4")
  expect advice_in(tab) == "Every clue is met. Keep this trial to win."
  expect not tab.is_visible("Found them all!") and tab.is_disabled("Hint")
  tab.reload()
  tab.click("Puzzles")
  expect tab.is_visible("0 of 18 solved")
  tab.press("escape")
  tab.click("Keep")
  tab.press("s")
  expect tab.is_visible("Found them all!") and offered(tab).is_empty()
  tab.click("Puzzles")
  expect tab.is_visible("1 of 18 solved")
}

test "a broken clue is named at once, and lets the supposition be ruled out" {
  tab = open_tab("/")
  tab.click("Suppose")
  tab.drag(spot("B1"), spot("B4"))
  expect tab.is_disabled("Hint") and marks_in(tab) == ("", "")
  click_spots(tab, "A2")
  expect advice_in(tab) == "A clue is broken: row A has too many children."
  tab.click("Undo")
  tab.right_click(spot("C3"))
  expect advice_in(tab) == "A clue is broken: there’s too little cover for Ada to see only 1."
  expect sums_in(tab) == "Ada 0 of 2 hidden, room for 2, 3 to place" and tab.is_disabled("Hint")
  tab.click("Rule it out")
  expect marks_in(tab) == ("C3", "") and offered(tab) == ["Suppose"]
}

test "a trial in which a seeker sees too many names its first broken clue, and gives no room" {
  (children, trouble, sums) = each(
    ("B2 C3 D4 C1", "the rows with no number have too many children", "2 of 2 hidden, 0 to place"),
    ("B2 C2", "Ada sees more than 1", "0 of 2 hidden, 1 to place"),
  )

  tab = open_tab("/")
  tab.press("s")
  click_spots(tab, children)
  expect advice_in(tab) == "A clue is broken: {trouble}." and sums_in(tab) == "Ada {sums}"
}

test "a clue that the firm marks break is named, but there's nothing to rule out yet" {
  tab = open_tab("/")
  click_spots(tab, "A2")
  tab.click("Suppose")
  expect advice_in(tab) == "A clue is broken: row A has too many children."
  expect offered(tab) == ["Keep", "Drop"]
}

test "ruling a supposition out can win" {
  tab = open_tab("/")
  click_spots(tab, "B2 D4")
  tab.click("Suppose")
  tab.press_in(spot("C3"), "x")
  tab.click("Rule it out")
  expect tab.is_visible("Found them all!")
}

test "a drag makes trial marks once there's a supposition, and each ending is one step" {
  set_time_limit(2m)
  (ending, left) =
    each(("Keep", ("B2 C2", "C1 C3 C4")), ("Drop", ("B2", "")), ("Rule it out", ("B2", "C2")))

  tab = open_tab("/")
  click_spots(tab, "B2")
  tab.click("Suppose")
  click_spots(tab, "C2")
  tab.drag(spot("C1"), spot("C4"))
  tab.click(ending)
  expect marks_in(tab) == left and offered(tab) == ["Suppose"]
  tab.click("Undo")
  expect trial_in(tab) == ("C2", "C1 C3 C4")
  tab.click("Undo")
  expect trial_in(tab) == ("C2", "")
  for _ in 0..2 { tab.click("Redo") }
  expect marks_in(tab) == left and offered(tab) == ["Suppose"]
}

test "Start over clears a trial, Undo brings it back, and damage to it costs no firm mark" {
  set_time_limit(2m)
  (tab, crosses) = (open_tab("/"), stuck_crosses.replace("A2 ", ""))
  get_stuck(tab, crosses: crosses)
  tab.click("Suppose")
  tab.right_click(spot("A2"))
  for _ in 0..2 { tab.click("Hint") }
  expect advice_in(tab) == "No one clue settles anything here. Try another mark, or drop the trial."
  expect trial_in(tab) == ("A2", "") and offered(tab) == ["Keep", "Drop"]
  expect spots_saying(tab, "supposed") == "" and spots_saying(tab, "ringed") == ""
  tab.click("Start over")
  agree(tab)
  expect marks_in(tab) == ("", "") and offered(tab) == ["Suppose"]
  tab.click("Undo")
  expect marks_in(tab) == ("B3 C3 D3 E3", stuck_crosses) and trial_in(tab) == ("A2", "")

  damaged = tab.stored(:local, save_name)?.replace(`"tried":`, each(`"tried":7,"x":`, "tried"))
  tab.store(:local, save_name, damaged, is_heard: false)
  tab.reload()
  expect has_damage_notice(tab)
  expect marks_in(tab) == ("B3 C3 D3 E3", crosses) and offered(tab) == ["Suppose"]
}

test "Start over asks about a trial that has no firm marks under it" {
  tab = open_tab("/")
  tab.click("Suppose")
  click_spots(tab, each("", "B2"))
  tab.click("Start over")
  agree(tab)
  expect marks_in(tab) == ("", "") and offered(tab) == ["Suppose"]
}

test "a new puzzle asks before it takes a trial's marks" {
  set_time_limit(2m)
  tab = open_tab("/")
  make_fresh(tab, "New 5 × 5")
  tab.click("Suppose")
  child = spots_saying(tab, "unmarked").first_bytes(2)
  click_spots(tab, child)
  open_puzzle(tab, "Single file")
  tab.click("Puzzles")
  tab.click("New 6 × 6")
  expect is_asking(tab)
  decline(tab)
  tab.click("A fresh plain")
  expect trial_in(tab) == (child, "")

  tab.click("Puzzles")
  tab.click("New 5 × 5")
  agree(tab)
  wait_for_puzzle(tab)
  expect marks_in(tab) == ("", "") and offered(tab) == ["Suppose"]
}
