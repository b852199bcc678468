// Puts another puzzle in the fresh one's place, and asks first if that would cost unfinished marks.
// Each function here returns false if the player would rather keep them.
import widgets/dialog
import ./game { Source }
import ./progress { Progress }

// A search takes a while, so any question comes before it. `search` gives a new puzzle's chart.
pub fn by_search(search: fn() -> Text) -> Bool {
  warning = "It isn’t finished. It would go for good, along with your marks on it."
  is_at_stake = game.so_far.has_unfinished_fresh()
  await ask_and_try(:search, if is_at_stake { warning } else { none }, search)
}

// A link is tried before any question, since it costs nothing if its puzzle is here already.
pub fn by_link(written: Text) -> Bool {
  if game.open_fresh(written, :link, none) { return true }
  warning = "This link has another. Yours isn’t finished, and would go for good, along with your marks on it."
  await ask_and_try(:link, warning, () => written)
}

// A yes covers only the marks that were asked about, so this goes round again if another tab marks
// the fresh puzzle meanwhile. With no first warning, the first try is made without asking.
fn ask_and_try(source: Source, first_warning: Text?, find_chart: fn() -> Text) -> Bool {
  var warning = first_warning
  loop {
    var agreed: Progress? = none
    if warning is some(detail) {
      // The event that brings a link declines any question, even one that's asked while it lasts.
      if source == :link { await sleep(0s) }
      agreed = game.so_far
      if not await may_replace(detail) { return false }
    }

    written = await find_chart()
    if game.open_fresh(written, source, agreed) { return true }
    warning = "Another tab has just marked it. It would go for good, along with those marks."
  }
}

fn may_replace(detail: Str) -> Bool {
  await dialog.confirm(
    "Replace your fresh puzzle?",
    detail,
    accept: "Replace it",
    decline: "Keep my marks",
    is_destructive: true,
  )
}
