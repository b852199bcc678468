// Steps and questions that the page tests share.
import json
import test_tabs { BrowserTab, becomes_true, css, open_blank_tab }
import ./progress { Progress }

pub const save_name = "nowhere-to-hide.progress"
pub const unread_name = "nowhere-to-hide.progress.unread"

// A 5 × 5 with 8 children.
pub const link_p = "/#fresh-BQQEAAEIAAAAAAQOBBUAAJV626o"

// A 7 × 7 with 16, which has Ada at A2, Bo at B5, Cleo at E1, Dev at F6 and Esme at G3.
pub const link_q = "/#fresh-ByECEAAAASAEMA4uEioAEkyHq2s"

// A 5 × 5 with 7.
pub const link_r = "/#fresh-BQQAAAACCAAACAgICAcAAHgSs7Q"

// Opens a tab whose browser is set up before the page loads. `saved` goes under the game's own
// name, and `older` under `progress`. A pasted address comes to a tab that shows the page already.
pub fn open_page(
  address: Str = "/",
  saved: Progress? = none,
  older: Str? = none,
  size: (Int, Int)? = none,
  has_touch: Bool = false,
  is_still: Bool = true,
  is_pasted: Bool = false,
) -> BrowserTab {
  tab = open_blank_tab()
  if has_touch { tab.add_touch_screen() }
  if size is some((width, height)) { tab.resize(width, height) }
  tab.set_reduced_motion(is_still)
  if saved is some(progress) { tab.store(:local, save_name, json.encode(progress)) }
  if older is some(text) { tab.store(:local, "progress", text) }
  if is_pasted { tab.visit("/") }
  tab.visit(address)
  tab
}

pub fn saved_in(tab: BrowserTab) -> Progress {
  json.decode<Progress>(tab.stored(:local, save_name) else panic("nothing is saved"))
}

// Another tab saves.
pub fn hear(tab: BrowserTab, saved: Progress) { tab.store(:local, save_name, json.encode(saved)) }

// Another tab saves, and the news doesn't reach this one.
pub fn miss(tab: BrowserTab, saved: Progress) {
  tab.store(:local, save_name, json.encode(saved), is_heard: false)
}

pub fn has_damage_notice(tab: BrowserTab) -> Bool {
  tab.count(css(".toast"), showing: "couldn’t be read") == 1
}

pub fn spot(name: Str) -> Text { css("#spot-{name}") }

pub fn click_spots(tab: BrowserTab, names: Str) {
  for name in names.words() { tab.click(spot(name)) }
}

// In pixels. A single square's width is rounded, so this measures the whole plain.
pub fn gap_in(tab: BrowserTab) -> F64 {
  tab.bounding_box(css(".field")).width / F64(tab.count(css(".spot"))).sqrt()
}

// The pixel of the plain that's this many gaps to the right of A1's dot, and this many under it.
pub fn pixel_at(tab: BrowserTab, column: F64, row: F64) -> (F64, F64) {
  gap = gap_in(tab)
  ((column + 0.5) * gap, (row + 0.72) * gap)
}

pub fn point_on_plain(tab: BrowserTab, column: F64, row: F64) {
  (x, y) = pixel_at(tab, column, row)
  tab.point_at(css(".field"), x, y)
}

// The names of the spots whose description has these words, in reading order.
pub fn spots_saying(tab: BrowserTab, words: Str) -> Text {
  var found = List<Text>()
  for row in "ABCDEFG".chars {
    for column in 1..=7 {
      name = "{row}{column}"
      if tab.count(css("#spot-{name}[aria-label*='{words}']")) == 1 { found.push(name) }
    }
  }

  found.join(" ")
}

pub fn advice_in(tab: BrowserTab) -> Text { tab.texts(css(".coach p")).join("") }

pub fn sums_in(tab: BrowserTab) -> Text { tab.texts(css(".sums")).join("") }

pub fn open_puzzle(tab: BrowserTab, title: Str) {
  tab.click("Puzzles")
  tab.click(css(".tile[aria-label^=\"{title}\"]"))
}

// `button` is one of the list's, such as "New 5 × 5".
pub fn make_fresh(tab: BrowserTab, button: Str) {
  tab.click("Puzzles")
  tab.click(button)
  wait_for_puzzle(tab)
}

// The list closes once its search has found one.
pub fn wait_for_puzzle(tab: BrowserTab) {
  expect becomes_true(10s, () => tab.count(css("dialog")) == 0)
}

pub fn is_asking(tab: BrowserTab) -> Bool { tab.count(css("dialog.confirm")) == 1 }

pub fn agree(tab: BrowserTab) { tab.click(css("dialog.confirm .danger")) }

pub fn decline(tab: BrowserTab) { tab.click("Keep my marks") }

pub fn win_by_hints(tab: BrowserTab) {
  for _ in 0..100 {
    if tab.is_visible("Found them all!") { return }
    tab.press("h")
  }

  panic("the hints didn't win")
}

// Follows the hints of "Just suppose" until one supposes a child at A5, and leaves that showing.
pub fn reach_supposing(tab: BrowserTab) {
  open_puzzle(tab, "Just suppose")
  for _ in 0..50 {
    tab.press("h")
    if tab.has_text(css(".coach"), "Suppose a child stood at A5.") { return }
  }

  panic("no hint supposed that")
}

// With these crosses, no one clue of "Just suppose" settles anything more.
pub const stuck_crosses = "A1 A2 B1 B2 B5 D1 D2 D5 E2 E4"

pub fn get_stuck(tab: BrowserTab, crosses: Str = stuck_crosses) {
  open_puzzle(tab, "Just suppose")
  click_spots(tab, "B3 C3 D3 E3")
  for name in crosses.words() { tab.right_click(spot(name)) }
}
