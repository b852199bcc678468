// Sending a puzzle to a friend by a link.
import browser
import router
import widgets/toasts
import ./book { Level }
import ./fresh
import ./game
import ./link
import ./progress { Progress }

// Deals with what follows the # in the address, and returns true if that opened a puzzle.
pub fn follow(fragment: Text) -> Bool {
  if fragment.is_empty() { return false }
  is_opened = if link.read(fragment) is some(sent) {
    await ask_and_open(sent)
  } else {
    toasts.show("That link doesn't hold a puzzle", kind: :warning, duration: 0s)
    false
  }

  // The dot keeps a path that begins with two slashes from naming another site.
  router.replace(Href.on_this_site("/.{window.location.pathname}") else panic("it's a path"))
  is_opened
}

// This goes round again if another tab marks the fresh puzzle during the question.
fn ask_and_open(sent: Level) -> Bool {
  var detail = "This link has another. Yours isn’t finished, and would go for good, along with your marks on it."
  var agreed: Progress? = none
  while not game.open_sent(sent, agreed) {
    agreed = game.so_far
    if not await fresh.may_replace(detail) { return false }
    detail = "Another tab has just marked it. It would go for good, along with those marks."
  }

  true
}
