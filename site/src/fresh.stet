// The button that makes a new puzzle.
import random
import ./game
import ./generator { Recipe }
import ./puzzle { Puzzle }

// The search belongs to the button, so it's called off if the player goes elsewhere meanwhile.
pub view FreshButton(recipe: Recipe, on.ready, children: view(), ...button) {
  var is_searching = false

  task search {
    run while @is_searching

    game.open_fresh(await find_puzzle(recipe))
    await on.ready()
    @is_searching = false
  }

  <button aria-busy={@is_searching} on.click={@is_searching = true} ...>
    if @is_searching { "Counting to 100…" } else { children() }
  </button>
}

// The page gets a frame between attempts, in which to draw and to hear clicks.
fn find_puzzle(recipe: Recipe) -> Puzzle {
  var rng = random.new(Random.bytes(8).load_le64(0))
  loop {
    _ = await Window.next_frame()
    if generator.attempt(recipe, edit rng) is some(made) { return made }
  }
}
