import json
import random
import test_tabs { BrowserTab, css, open_blank_tab, open_tab }
import ./helpers { marked, marks_on }
import ./marks { Marks }
import ./playing {
  agree, click_spots, decline, has_damage_notice, hear, is_asking, link_p, link_q, link_r,
  make_fresh, miss, open_page, open_puzzle, save_name, saved_in, spot, spots_saying, unread_name,
}
import ./progress { Progress }

with test_tabs

// These have the charts of "Single file", "Counting to ten" and "Nowhere to hide".
const mine = Level { title: fresh_title, chart: book.levels[0].chart }
const theirs = Level { title: fresh_title, chart: book.levels[7].chart }
const largest = Level { title: fresh_title, chart: book.levels[17].chart }

const notice = "That link doesn't hold a puzzle"

fn link_to(level: Level) -> Text { "/#{link.write(level)}" }

// A browser that last had "Two queues" open, with a child at A3, and has these marks on `mine`.
fn with_mine(made: Marks) -> Progress {
  var saved = Progress { last_opened: "Two queues", fresh_chart: mine.chart }
  saved.marks["Two queues"] = marked("A3")
  saved.marks[fresh_title] = made
  saved
}

// Copies the link to the open puzzle, and returns it from the path on.
fn copy_link(tab: BrowserTab) -> Text {
  saved = tab.stored(:local, save_name)
  tab.click("Puzzles")
  expect not tab.is_visible("Link copied")
  tab.click("Copy link")
  whole = tab.value("The link")
  expect tab.is_visible("Link copied") and tab.copied() == whole
  tab.click("Close")
  expect tab.stored(:local, save_name) == saved
  address = whole.strip_prefix("https://page.test") else panic("that's another site")
  expect address.starts_with("/#") and address.size <= 101 and not address.has(' ')
  address
}

fn clues_in(tab: BrowserTab) -> List<Text> {
  [spots_saying(tab, "who sees"), "{tab.count(css(".spot"))}"].list()
    + tab.texts(css(".says, .row-counts > div, .total"))
}

test "each of the book's links opens its own puzzle in a new browser, with nothing placed" {
  set_time_limit(4m)
  index = each(0..book.levels.size)
  (level, tab) = (book.levels[index], open_tab("/?from=elsewhere"))
  open_puzzle(tab, level.title)
  click_spots(tab, "B3")
  friend = open_tab(copy_link(tab), browser: "friend")
  expect friend.texts(css(".heading hgroup > *")) == ["Puzzle {index + 1} of 18", level.title]
  expect friend.is_visible("0 of {level.puzzle().total} children placed")
  expect friend.address() == "/" and not friend.is_visible(notice)
}

test "a fresh 7 × 7 reaches a friend whole, and without any marks" {
  set_time_limit(3m)
  tab = open_tab("/")
  make_fresh(tab, "New 7 × 7")
  (address, clues) = (copy_link(tab), clues_in(tab))
  blanks = spots_saying(tab, "unmarked").words().list().map(name => Text(name))
  click_spots(tab, blanks[..2].join(" "))
  tab.press("s")
  tab.right_click(spot(blanks[2]))
  expect copy_link(tab) == address and tab.is_enabled("Undo")
  expect spots_saying(tab, "child") == blanks[..2].join(" ")
  expect spots_saying(tab, "the supposition") == blanks[2]

  friend = open_tab(address, browser: "friend")
  expect clues_in(friend) == clues and friend.is_disabled("Start over")
  friend.reload()
  expect clues_in(friend) == clues and friend.address() == "/"
  friend.click("Puzzles")
  expect friend.texts(css(".tile[aria-current=true] .seal")) == ["★"]
  friend.click("Close")
  tab.click("Drop")
  for player in [tab, friend] { playing.win_by_hints(player) }
  expect spots_saying(friend, "child") == spots_saying(tab, "child")
}

test "my own link to a fresh puzzle that I've won opens it won, and ticked off" {
  set_time_limit(2m)
  tab = open_tab("/")
  make_fresh(tab, "New 5 × 5")
  playing.win_by_hints(tab)
  address = copy_link(tab)
  open_puzzle(tab, "Single file")
  tab.visit(address)
  expect tab.is_visible("Found them all!")
  tab.click("Puzzles")
  expect tab.texts(css(".tile.solved b")) == [fresh_title]
}

test "the link that shows goes when another tab replaces its puzzle" {
  tab = open_page(address: link_to(mine), saved: Progress {})
  tab.click("Puzzles")
  tab.click("Copy link")
  _ = open_tab(link_to(theirs))
  expect not tab.is_visible("Link copied") and tab.count(css("textarea")) == 0
  tab.click("Copy link")
  expect tab.value("The link").ends_with(link_to(theirs))
}

test "the link comes into view, by touch on a phone and by keyboard on a laptop" {
  set_time_limit(2m)
  (width, height) = each((375, 700), (812, 375), (1280, 800))
  tab = open_page(address: link_to(largest), size: (width, height), has_touch: width < 1280)
  if width < 1280 {
    for target in ["Puzzles", "Copy link"] { tab.tap(target) }
  } else {
    for key in "tab tab enter tab enter".words() { tab.press(key) }
  }

  expect tab.is_visible("Link copied") and tab.copied() == tab.value("The link")
  frame = tab.bounding_box(css("dialog"))
  expect frame.y >= 0.0 and frame.y + frame.height <= F64(height)
  for box in tab.bounding_boxes(css(".copying p, textarea")) {
    expect box.y >= frame.y and box.y + box.height <= frame.y + frame.height
  }

  for selector in ["html", "dialog", "textarea"] {
    expect not tab.overflows_horizontally(css(selector))
  }
}

test "a pasted link opens the book's puzzle as it was left, each time, and then is forgotten" {
  set_time_limit(2m)
  tab = open_tab("/")
  open_puzzle(tab, "Just suppose")
  click_spots(tab, "C3")
  tab.press("s")
  tab.right_click(spot("A1"))
  for _ in 0..2 {
    open_puzzle(tab, "Single file")
    tab.visit("/#just-suppose")
    expect tab.is_visible("Puzzle 13 of 18") and tab.address() == "/"
    expect spots_saying(tab, "child") == "C3" and spots_saying(tab, "firm") == "C3"
    expect spots_saying(tab, "the supposition") == "A1"
  }

  open_puzzle(tab, "Two queues")
  tab.back()
  tab.forward()
  tab.reload()
  expect tab.is_visible("Puzzle 2 of 18") and tab.address() == "/"
}

test "a pasted link closes whatever was open over the page, and agrees to nothing" {
  tab = open_page(saved: with_mine(Marks()))
  tab.click(each("Puzzles", "How to play", "Start over"))
  tab.visit("/#just-suppose")
  expect tab.is_visible("Puzzle 13 of 18") and tab.count(css("dialog")) == 0
  expect saved_in(tab) == Progress { ..with_mine(Marks()), last_opened: "Just suppose" }
}

test "a link takes the place of a blank or a won fresh puzzle without asking, and opens blank" {
  var saved = with_mine(each(Marks(), marked("B2 C3 D4")))
  saved.solved = ["Big sky", fresh_title]
  tab = open_page(address: link_to(theirs), saved: saved, is_pasted: each(false, true))
  expect tab.is_visible("0 of 8 children placed") and tab.is_disabled("Start over")
  expect tab.address() == "/" and not is_asking(tab)
  _ = saved.marks.swap_remove(fresh_title)
  expect saved_in(tab) == Progress {
    ..saved,
    last_opened: fresh_title,
    solved: ["Big sky"],
    fresh_chart: theirs.chart,
  }
}

test "a link to the fresh puzzle that's here already opens it as it was left" {
  var saved = with_mine(marked("B2"))
  tried = saved.work_on(fresh_title).begun().painted(helpers.spots("C3"), :nobody)
  saved.keep(copy saved, fresh_title, tried, false)
  tab = open_page(address: link_to(mine), saved: saved, is_pasted: each(false, true))
  expect spots_saying(tab, "child") == "B2" and spots_saying(tab, "the supposition") == "C3"
  expect not is_asking(tab) and saved_in(tab) == Progress { ..saved, last_opened: fresh_title }
}

test "a link asks before it replaces a half-played fresh puzzle" {
  set_time_limit(2m)
  saved = with_mine(marked("B2"))
  tab = open_page(address: link_to(theirs), saved: saved, is_pasted: each(false, true))
  expect is_asking(tab) and saved_in(tab) == saved
  if each(false, true) { decline(tab) } else { tab.press("escape") }
  expect tab.is_visible("Puzzle 2 of 18") and tab.address() == "/" and saved_in(tab) == saved
  expect not tab.is_visible(notice)

  tab.visit(link_to(theirs))
  agree(tab)
  expect tab.is_visible("0 of 8 children placed") and tab.address() == "/"
  expect saved_in(tab).marks_for("Two queues") == marked("A3")
}

test "a link goes by what another tab has saved, even if this one missed it" {
  (sent, tab) = (each(mine, theirs), open_page(saved: Progress { fresh_chart: theirs.chart }))
  newer = with_mine(marked("B2"))
  miss(tab, newer)
  tab.visit(link_to(sent))
  expect is_asking(tab) == (sent == theirs)
  expect saved_in(tab).fresh_chart == mine.chart and saved_in(tab).marks == newer.marks
}

test "a link asks again if another tab marks the fresh puzzle during the question" {
  tab = open_page(address: link_to(theirs), saved: with_mine(marked("B2")))
  newer = with_mine(marked("B2 C3"))
  if each(true, false) { hear(tab, newer) } else { miss(tab, newer) }
  agree(tab)
  expect is_asking(tab) and saved_in(tab) == newer
  agree(tab)
  expect tab.is_visible("0 of 8 children placed")
}

test "two tabs that follow one link don't rub out each other's marks on it" {
  first = open_page(address: link_to(theirs), saved: with_mine(marked("B2")))
  second = open_tab(link_to(theirs))
  agree(second)
  click_spots(second, "A2")
  agree(first)
  expect not is_asking(first) and spots_saying(first, "child") == "A2"
}

test "a link that's pasted during another's question takes its place" {
  tab = open_page(
    address: link_to(theirs),
    saved: with_mine(marked("B2")),
    is_pasted: each(false, true),
  )
  tab.visit(link_to(largest))
  agree(tab)
  expect tab.is_visible("0 of 16 children placed") and tab.address() == "/" and not is_asking(tab)
}

type Question = start_over | new_puzzle | link_q

fn half_play_p() -> BrowserTab {
  tab = open_page(address: link_p, saved: Progress {})
  click_spots(tab, "A1")
  tab
}

fn leave_showing(tab: BrowserTab, question: Question) {
  match question {
    :start_over => tab.click("Start over")
    :new_puzzle => for button in ["Puzzles", "New 5 × 5"] { tab.click(button) }
    :link_q => tab.visit(link_q)
  }

  expect is_asking(tab)
}

test "a link that's pasted during a question asks its own" {
  set_time_limit(2m)
  (question, is_agreed, tab) = (each(Question.all), each(false, true), half_play_p())
  leave_showing(tab, question)
  tab.visit(link_q)
  expect is_asking(tab) and tab.is_visible("Replace your fresh puzzle?")
  tab.click(if is_agreed { "Replace it" } else { "Keep my marks" })
  test_tabs.wait(2s)
  expect not is_asking(tab) and tab.address() == "/"
  expect tab.texts(css(".total b")) == [if is_agreed { "0 of 16" } else { "1 of 8" }]
}

test "a link asks about a trial just when it has a mark" {
  (has_mark, tab) = (each(true, false), open_page(address: link_p, size: (1280, 800)))
  tab.press("s")
  if has_mark { click_spots(tab, "A1") }
  tab.visit(link_q)
  expect tab.is_visible("Replace your fresh puzzle?") == has_mark
  if has_mark {
    decline(tab)
    expect spots_saying(tab, "the supposition") == "A1"
  } else {
    expect tab.texts(css(".trial-buttons button")) == ["Suppose"]
    expect tab.is_visible("0 of 16 children placed")
  }
}

test "a new puzzle and a link each say what would go, and then that another tab has marked it" {
  set_time_limit(2m)
  (question, warning) = each(
    (Question.new_puzzle, "It isn’t finished. It would go for good, along with your marks on it."),
    (
      Question.link_q,
      "This link has another. Yours isn’t finished, and would go for good, along with your marks on it.",
    ),
  )

  tab = half_play_p()
  leave_showing(tab, question)
  expect tab.is_visible(warning)
  click_spots(open_tab("/"), "A2")
  tab.click("Replace it")
  again = "Another tab has just marked it. It would go for good, along with those marks."
  expect test_tabs.becomes_true(10s, () => tab.is_visible(again))
  decline(tab)
  expect spots_saying(tab, "child") == "A1 A2"
}

test "neither Back nor Forward follows a link whose question was never answered" {
  tab = half_play_p()
  leave_showing(tab, :link_q)
  tab.visit(link_r)
  tab.click("Replace it")
  for is_back in [true, true, false, false] {
    if is_back { tab.back() } else { tab.forward() }
    expect tab.is_visible("0 of 7 children placed") and not is_asking(tab)
  }
}

// Each has its own total, by which it's known on the page.
table Pasted | to: Str         | total: Int {
  p          | link_p          | 8
  q          | link_q          | 16
  r          | link_r          | 7
  book       | "/#single-file" | 3
  bad        | "/#single-fil"  | 0
}

// What README.md says should be so. `asking` is the link whose question shows, if it's a link's.
data Model {
  open: Pasted = :p,
  fresh: Pasted = :p,
  is_half_played: Bool = true,
  is_asking: Bool = false,
  asking: Pasted? = none,
  has_notice: Bool = false,
}

fn Model.declined(self) -> Model { Model { ..self, is_asking: false, asking: none } }

fn Model.replaced_by(self, sent: Pasted) -> Model {
  Model { open: sent, fresh: sent, is_half_played: false }
}

fn Model.after(self, sent: Pasted) -> Model {
  calm = Model { ..@declined(), has_notice: sent == :bad }
  if sent == :bad { return calm }
  if sent == :book or sent == @fresh { return Model { ..calm, open: sent } }
  if @is_half_played { Model { ..calm, is_asking: true, asking: sent } } else { @replaced_by(sent) }
}

test "whatever is showing, each link is dealt with once, and costs no marks without its own yes" {
  set_time_limit(4m)
  var rng = random.new(each(0..4)), model = Model {}, behind = 0, ahead = 0
  tab = half_play_p()
  for _ in 0..50 {
    is_in_play = not model.is_asking and model.open == model.fresh
    if not model.is_asking and tab.count(css("dialog.picker")) == 1 { tab.press("escape") }
    match rng.below(8) {
      0 | 1 | 2 if is_in_play and not model.is_half_played => {
        click_spots(tab, "A1")
        model.is_half_played = true
      }
      0 | 1 | 2 if is_in_play => {
        leave_showing(tab, if rng.chance(0.5) { :start_over } else { :new_puzzle })
        model.is_asking = true
      }
      0 if model.is_asking => {
        decline(tab)
        model = model.declined()
      }
      1 if model.asking is some(sent) => {
        agree(tab)
        model = model.replaced_by(sent)
      }
      3 if behind > 0 => {
        tab.back()
        (model, behind, ahead) = (model.declined(), behind - 1, ahead + 1)
      }
      4 if ahead > 0 => {
        tab.forward()
        (model, behind, ahead) = (model.declined(), behind + 1, ahead - 1)
      }
      else => {
        sent = Pasted.all[rng.below(Pasted.all.size)]
        tab.visit(sent.to)
        (model, behind, ahead) = (model.after(sent), behind + 1, 0)
      }
    }

    expect is_asking(tab) == model.is_asking
    expect tab.count(css("dialog.confirm"), showing: "This link has another")
      == Int(model.asking is not none)
    expect tab.count(css(".toast"), showing: notice) == Int(model.has_notice)
    expect tab.texts(css(".total b"))[0].ends_with(" of {model.open.total}")
    expect (saved_in(tab).marks_for(fresh_title) == marked("A1")) == model.is_half_played
  }
}

test "a link that can't be used gets a notice, and changes nothing" {
  set_time_limit(2m)
  whole = link_to(largest)
  address = each(whole.first_bytes(1 + whole.size / 2), "/#just-sup", "/#%E0%A4%A", "/#<b>")
  saved = Progress { last_opened: "Two queues", marks: marks_on("Two queues", marked("A3")) }
  tab = open_page(address: address, saved: saved, is_pasted: each(false, true))
  expect tab.is_visible(notice) and tab.address() == "/" and saved_in(tab) == saved
  expect tab.is_visible("Puzzle 2 of 18") and spots_saying(tab, "child") == "A3"
  tab.click("Puzzles")
  expect tab.count(css(".tile")) == 18
  tab.reload()
  expect not tab.is_visible(notice)
}

test "the notice is about the latest link, and waits to be read" {
  tab = open_tab("/#just-sup")
  tab.visit("/#just")
  test_tabs.wait(1m)
  expect tab.count(css(".toast"), showing: notice) == 1
  tab.visit("/#just-suppose")
  expect tab.is_visible("Puzzle 13 of 18") and not tab.is_visible(notice)
}

test "damage to what's saved is reported and put aside before a link saves over it" {
  tab = open_blank_tab()
  damaged = json.encode(with_mine(marked("B2"))).replace("child", "chilb")
  tab.store(:local, save_name, damaged)
  tab.visit(each("/#just-suppose", link_to(theirs)))
  expect has_damage_notice(tab)
  expect tab.stored(:local, unread_name) == damaged and not tab.is_visible("Puzzle 2 of 18")
}

test "a link opens even when nothing can be saved" {
  tab = open_blank_tab()
  tab.set_storage_full(true)
  tab.visit(link_to(theirs))
  click_spots(tab, "A2")
  expect tab.is_visible("1 of 8 children placed")
}

// Anyone can make a link by hand, with a plain that the generator would never make.
test "the smallest, the emptiest and the fullest puzzles that a link can hold can be played" {
  set_time_limit(2m)
  written = each(
    "S",
    "S o\n. . 0",
    "S . .\n. . .\n. . .",
    "S" + " o".repeat(6) + ("\no" + " o".repeat(6)).repeat(6),
  )
  tab = open_page(
    address: link_to(Level { title: fresh_title, chart: written }),
    saved: Progress {},
  )
  expect tab.is_visible(fresh_title)
  playing.win_by_hints(tab)
}
