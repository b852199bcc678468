// Keeps progress in the browser. The save that counts is the first of these:
//
// 1. Whatever is under the game's own name, however damaged it is.
// 2. Whatever of this game's can be read under the older name.
// 3. An empty one.
import storage
import widgets/toasts
import ./progress { Progress }
import ./salvage

const own_name = "nowhere-to-hide.progress"

// The page once saved under this name, which any other page on the host may use. It's only read.
const older_name = "progress"

// `on.outside_change` runs when the save that counts has been changed by anyone but this tab.
pub helper keeper(on.outside_change) {
  live older =
    storage.slot(older_name, Progress {}, from_text: from_text, on.outside_change: hear_older())

  // Another page's text has no part that can be read as this game's, and so comes back empty.
  live is_older_ours = @older.value != Progress {}

  // This stands in while nothing is under the game's own name. It's a copy, so that play can go on
  // even if another page overwrites the older save meanwhile.
  var stand_in = @older.value

  live own = storage.slot(own_name, @stand_in, from_text: from_text, on.outside_change: take_in())

  pub live value = @own.value

  // Changes the newest save, which this tab may not have heard of yet.
  pub fn change<R: Owned>(make_change: pure fn(edit Progress) -> R) -> R {
    @own.change(make_change)
  }

  task check_first_read { report_damage() }

  fn name_that_counts() -> Text {
    if Storage.get(:local, own_name) is none and @is_older_ours { older_name } else { own_name }
  }

  // A tab that has been open since before the name changed still saves under the older one.
  fn hear_older() {
    if name_that_counts() == older_name { take_in() }
  }

  fn take_in() {
    // The older save may have moved on since it was copied. Or the browser's storage may have been
    // cleared, and a stale copy would then bring back what had gone.
    @stand_in = @older.value
    report_damage()
    on.outside_change()
  }

  // The next save leaves out whatever couldn't be read, so the old text is put aside first.
  fn report_damage() {
    text = Storage.get(:local, name_that_counts()) else return
    if not salvage.is_damaged(text) { return }
    _ = Storage.set(:local, "{own_name}.unread", text)
    toasts.show(
      "Saved progress that couldn’t be read has started afresh. Anything that could be read is kept.",
      kind: :warning,
      duration: 0s,
    )
  }
}

// A slot's reader may refuse a text, but this one never does.
fn from_text(text: Str) -> Progress? { salvage.restore(text) }
