// The button that makes a new puzzle.
import random
import widgets/dialog
import ./game
import ./generator { Recipe }
import ./puzzle { Puzzle }

// The search belongs to the button, so it's called off if the player goes elsewhere meanwhile.
pub view FreshButton(recipe: Recipe, on.ready, children: view(), ...button) {
  var is_pressed = false
  var is_searching = false

  task make {
    run while @is_pressed

    if await ask_and_search() { await on.ready() }
    @is_pressed = false
  }

  // This goes round again if another tab marks the puzzle during the question or the search.
  fn ask_and_search() -> Bool {
    var detail = "It isn’t finished. It would go for good, along with your marks on it."
    loop {
      at_stake = if game.so_far.has_unfinished_fresh() { some(game.so_far) } else { none }
      if at_stake is not none and not await may_replace(detail) { return false }
      @is_searching = true
      made = await find_puzzle(recipe)
      @is_searching = false
      if game.open_fresh(made, at_stake) { return true }
      detail = "Another tab has just marked it. It would go for good, along with those marks."
    }
  }

  <button aria-busy={@is_searching} on.click={@is_pressed = true} ...>
    if @is_searching { "Counting to 100…" } else { children() }
  </button>
}

pub fn may_replace(detail: Str) -> Bool {
  await dialog.confirm(
    "Replace your fresh puzzle?",
    detail,
    accept: "Replace it",
    decline: "Keep my marks",
    is_destructive: true,
  )
}

// The page gets a frame between attempts, in which to draw and to hear clicks.
fn find_puzzle(recipe: Recipe) -> Puzzle {
  var rng = random.new(Random.bytes(8).load_le64(0))
  loop {
    _ = await Window.next_frame()
    if generator.attempt(recipe, edit rng) is some(made) { return made }
  }
}
