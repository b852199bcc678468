// The button that makes a new puzzle.
import random
import ./game
import ./generator { Recipe }

// The search belongs to the button, so it's called off if the player goes elsewhere meanwhile.
pub view FreshButton(recipe: Recipe, on.ready, children: view(), ...button) {
  var is_searching = false

  task search {
    run while @is_searching

    var rng = random.new(Random.bytes(8).load_le64(0))
    loop {
      // The page gets a frame between attempts, in which to draw and to hear clicks.
      _ = await Window.next_frame()
      made = generator.attempt(recipe, edit rng) else continue
      @is_searching = false
      game.open_fresh(made)
      return await on.ready()
    }
  }

  <button aria-busy={@is_searching} on.click={@is_searching = true} ...>
    if @is_searching { "Counting to 100…" } else { children() }
  </button>
}
