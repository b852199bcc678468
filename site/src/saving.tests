// The page shares its host's storage with other pages, and with the name that it once saved under.
// Whatever is there may be damaged.
import json
import test_tabs { BrowserTab, css, open_tab }
import ./helpers { marked, marks_on }
import ./playing {
  agree, click_spots, decline, has_damage_notice, link_p, link_q, make_fresh, open_page,
  open_puzzle, save_name, saved_in, spot, spots_saying, unread_name,
}

with test_tabs

fn notices_in(tab: BrowserTab) -> Int { tab.count(css(".toast")) }

// A puzzle's marks as they're saved, with children at these of its 49 points.
fn points(children: [Int]) -> Text {
  each_point = List.filled_by(49, point => if children.has(point) { `"child"` } else { `"blank"` })
  `{"points":[` + each_point.join(",") + "]}"
}

// The page wrote this while it still saved under `progress`.
const older_save = [
  `{"last_opened":"A fresh plain","marks":{"Single file":`,
  points([8, 16, 24]),
  `,"Just suppose":`,
  points([16]),
  `,"A fresh plain":`,
  points([0]),
  `},"trials":{"Just suppose":{"supposition":{"column":2,"row":1},`,
  `"tried":[[{"column":2,"row":1},"child"]]}},"solved":["Single file"],`,
  `"fresh_chart":". . S . .\n. . o . .\nS o o o . 3\n. . o S .\no . o . o"}`,
].join("")

test "another page's value under `progress` is left alone, and costs no marks or wins" {
  tab = open_page(older: "7")
  expect notices_in(tab) == 0
  click_spots(tab, "B2 C3 D4")
  expect tab.stored(:local, "progress") == "7"
  tab.store(:local, "progress", "8")
  tab.reload()
  expect notices_in(tab) == 0 and spots_saying(tab, "child") == "B2 C3 D4"
  tab.click("Puzzles")
  expect tab.is_visible("1 of 18 solved")
}

fn expect_older_work(tab: BrowserTab) {
  expect notices_in(tab) == 0
  expect tab.is_visible("1 of 8 children placed") and spots_saying(tab, "child") == "A1"
  open_puzzle(tab, "Just suppose")
  expect spots_saying(tab, "firm") == "C3" and spots_saying(tab, "the supposition") == "B3"
  open_puzzle(tab, "Single file, solved")
  expect tab.is_visible("Found them all!")
}

test "a save under `progress` opens whole, and is never written to or needed again" {
  set_time_limit(2m)
  tab = open_page(older: older_save)
  expect_older_work(tab)
  open_puzzle(tab, "Two queues")
  click_spots(tab, "A3")
  open_puzzle(tab, "A fresh plain")
  expect tab.stored(:local, "progress") == older_save
  tab.store(:local, "progress", "7")
  tab.reload()
  expect_older_work(tab)
  open_puzzle(tab, "Two queues")
  expect spots_saying(tab, "child") == "A3"
}

test "whatever other pages keep under plain names, the game neither heeds it nor touches it" {
  set_time_limit(3m)
  text = each("", `{oops`, "[1]", `{"marks":{"Ann":9},"solved":["Level 1"],"last_opened":"notes"}`)
  theirs = ["progress", "progress.unread", "progress.replaced", "save", "marks", "settings"]
  tab = open_page(older: text)
  for name in theirs { tab.store(:local, name, text) }
  expect notices_in(tab) == 0 and tab.is_disabled("Start over")

  // These save in each way that there is: a move, another puzzle, a link, a new puzzle and damage.
  click_spots(tab, "B2")
  open_puzzle(tab, "Two queues")
  tab.visit(link_p)
  make_fresh(tab, "New 5 × 5")
  for name in tab.stored_keys(:local).filter(name => not theirs.has(name)) {
    tab.store(:local, name, "damaged")
  }

  expect notices_in(tab) == 1
  click_spots(tab, "C3")
  for name in theirs { expect tab.stored(:local, name) == text }
  expect tab.stored_keys(:local)
    .all(name => theirs.has(name) or name.starts_with("nowhere-to-hide."))
}

test "a damaged save under `progress` keeps what can be read, and its text is put aside" {
  damaged = older_save.replace(`"tried"`, "tried")
  tab = open_page(older: damaged)
  expect notices_in(tab) == 1 and spots_saying(tab, "child") == "A1"
  tab.reload()
  expect notices_in(tab) == 1 and tab.stored(:local, unread_name) == damaged
  click_spots(tab, "A2")
  tab.reload()
  expect notices_in(tab) == 0 and spots_saying(tab, "child") == "A1 A2"
  expect tab.stored(:local, "progress") == damaged and tab.stored(:local, "progress.unread") is none
}

test "marks, a win or a fresh puzzle is enough to carry on from" {
  (text, showing) = each(
    (`{"marks":{"Single file":` + points([8]), css("#spot-B2[aria-label*=child]")),
    (`"solved":["Big sky"]`, css(".tile.solved")),
    (`{"fresh_chart":"S o\n. . 0"}`, css(".recipes .tile")),
  )

  tab = open_page(older: text)
  tab.click("Puzzles")
  expect tab.count(showing) == 1
}

test "so is which of this game's puzzles was opened last, and opening the page saves nothing" {
  (last, opened) = each(("Big sky", "Big sky"), ("Elsewhere", "Single file"))
  tab = open_page(older: `{"last_opened":"` + last + `"}`, size: (1280, 800))
  expect tab.texts(css("h2")) == [opened]
  expect notices_in(tab) == 0 and tab.stored(:local, save_name) is none
}

test "a link asks before it replaces the fresh puzzle of an older save, which it leaves alone" {
  set_time_limit(2m)
  sender = open_tab(link_p, browser: "other")
  click_spots(sender, "A1")
  text = json.encode(saved_in(sender))
  tab = open_page(address: link_q, older: text, size: (1280, 800))
  decline(tab)
  expect tab.is_visible("1 of 8 children placed") and spots_saying(tab, "child") == "A1"
  tab.visit(link_q)
  tab.click("Replace it")
  tab.reload()
  expect tab.is_visible("0 of 16 children placed") and tab.is_disabled("Start over")
  expect tab.stored(:local, "progress") == text
}

test "once anything is under the new name, even damage, `progress` counts for nothing" {
  tab = open_page(older: older_save)
  tab.store(:local, save_name, each(`{}`, "7"))
  tab.reload()
  tab.store(:local, "progress", older_save.replace("child", "nobody"))
  expect tab.is_visible("Puzzle 1 of 18") and tab.is_disabled("Start over")
}

test "until its first save, the page follows an older tab's saves, but not another page's" {
  tab = open_page(older: older_save)
  tab.store(:local, "progress", older_save.replace(points([0]), points([0, 1])))
  expect spots_saying(tab, "child") == "A1 A2"
  tab.store(:local, "progress", "7")
  click_spots(tab, "B1")
  tab.reload()
  expect spots_saying(tab, "child") == "A1 A2 B1" and notices_in(tab) == 0
}

test "clearing the browser's storage brings no older save back" {
  tab = open_page(older: older_save)
  click_spots(tab, "A2")
  for key in ["progress", save_name] { tab.store(:local, key, none) }
  expect tab.is_visible("Puzzle 1 of 18") and tab.is_disabled("Start over")
}

test "two tabs that carry on from one older save lose none of each other's moves" {
  (first, second) = (open_page(older: older_save), open_tab("/"))
  click_spots(first, "A2")
  click_spots(second, "B1")
  expect spots_saying(first, "child") == "A1 A2 B1"
}

test "an older save opens, and can be played, when nothing more can be saved" {
  tab = open_page(older: older_save)
  tab.set_storage_full(true)
  tab.reload()
  click_spots(tab, "A2")
  expect spots_saying(tab, "child") == "A1 A2"
}

test "the page can be played when what was saved is damaged, or nothing can be saved" {
  tab = open_tab("/")
  tab.store(:local, save_name, `{"last_opened":"Gone","marks":{"Single file":{"points":[]}}}`)
  tab.reload()
  tab.set_storage_full(true)
  click_spots(tab, "B2 C3 D4")
  expect tab.is_visible("Found them all!")
}

test "one puzzle's damaged marks cost nothing else, and the page says that they were lost" {
  set_time_limit(2m)
  tab = open_tab("/")
  click_spots(tab, "B2 C3 D4")
  open_puzzle(tab, "Two queues")
  tab.right_click(spot("C1"))
  open_puzzle(tab, "Nowhere to hide")
  click_spots(tab, "A5 A6")
  damaged = tab.stored(:local, save_name)?.replace(`"nobody"`, each(`"banana"`, "banana"))
  tab.store(:local, save_name, damaged, is_heard: false)
  tab.reload()
  expect tab.is_visible("Puzzle 18 of 18") and spots_saying(tab, "child") == "A5 A6"
  expect has_damage_notice(tab)
  open_puzzle(tab, "Two queues")
  expect tab.is_disabled("Start over")
  click_spots(tab, "A3")

  tab.reload()
  expect not has_damage_notice(tab) and spots_saying(tab, "child") == "A3"
  open_puzzle(tab, "Single file")
  expect spots_saying(tab, "child") == "B2 C3 D4"
  open_puzzle(tab, "Nowhere to hide")
  expect spots_saying(tab, "child") == "A5 A6"
  tab.click("Puzzles")
  expect tab.is_visible("1 of 18 solved") and tab.stored(:local, unread_name) == damaged
}

test "marks that win are ticked off though their saved win is damaged, and Next goes on" {
  set_time_limit(2m)
  (is_open, tab) = (each(true, false), open_tab("/"))
  click_spots(tab, "B2 C3 D4")
  if not is_open { open_puzzle(tab, "Two queues") }
  damaged =
    tab.stored(:local, save_name)?.replace(`"solved":["Single file"]`, `"solved":["Single fil"]`)
  tab.store(:local, save_name, damaged, is_heard: false)
  tab.reload()
  expect has_damage_notice(tab)
  tab.click("Dismiss")
  if is_open { tab.click("Next puzzle") }
  expect tab.texts(css("h2")) == ["Two queues"]
  tab.click("Puzzles")
  expect tab.is_visible("1 of 18 solved") and tab.texts(css(".tile.solved b")) == ["Single file"]
}

test "a win that only its marks show stays ticked off after Start over" {
  tab = open_tab("/")
  click_spots(tab, "B2 C3 D4")
  unticked = tab.stored(:local, save_name)?.replace(`["Single file"]`, "[]")
  tab.store(:local, save_name, unticked, is_heard: each(true, false))
  tab.click("Start over")
  agree(tab)
  tab.reload()
  tab.click("Puzzles")
  expect tab.is_visible("1 of 18 solved") and not has_damage_notice(tab)
}

test "losing all that was saved gets a notice that can be dismissed, and a first visit gets none" {
  tab = open_tab("/")
  expect not has_damage_notice(tab)
  tab.store(:local, save_name, `{oops`, is_heard: false)
  tab.reload()
  expect tab.is_visible("Puzzle 1 of 18")
    and tab.is_disabled("Start over")
    and has_damage_notice(tab)
  tab.click("Dismiss")
  click_spots(tab, "B2")
  expect not has_damage_notice(tab) and tab.stored(:local, unread_name) == `{oops`
}

test "damage that comes while the page is open is reported once, and its text is kept" {
  (is_heard, is_known) = (each(true, false), each(true, false))
  whole = Progress { marks: marks_on("Two queues", marked("A3")), solved: ["Big sky"] }
  tab = open_page(saved: if is_known { whole } else { Progress { solved: whole.solved } })
  damaged = json.encode(whole).replace("child", "chilb")
  tab.store(:local, save_name, damaged, is_heard: is_heard)
  click_spots(tab, "B2 C3")
  expect tab.count(css(".toast")) == 1 and tab.stored(:local, unread_name) == damaged
  expect saved_in(tab) == Progress { ..whole, marks: marks_on("Single file", marked("B2 C3")) }
}

test "a saved fresh puzzle that can't be read gives way to the book" {
  tab = open_tab("/")
  tab.store(:local, save_name, `{"last_opened":"A fresh plain","fresh_chart":"S x"}`)
  tab.reload()
  expect tab.is_visible("Puzzle 1 of 18")
}

test "so does one that has more than one answer" {
  tab = open_tab("/")
  tab.store(
    :local,
    save_name,
    `{"last_opened":"A fresh plain","fresh_chart":"S o o\n. . .\n. . ."}`,
  )
  tab.reload()
  expect tab.is_visible("Puzzle 1 of 18")
}
