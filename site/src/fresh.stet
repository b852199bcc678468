// The button that makes a new puzzle.
import random
import ./chart
import ./generator { Recipe }
import ./puzzle { Puzzle }
import ./replacing

// The search belongs to the button, so it's called off if the player goes elsewhere meanwhile.
pub view FreshButton(recipe: Recipe, on.ready, children: view(), ...button) {
  var is_pressed = false
  var is_searching = false

  task make {
    run while @is_pressed

    if await replacing.by_search(() => await search()) { await on.ready() }
    @is_pressed = false
  }

  fn search() -> Text {
    @is_searching = true
    made = await find_puzzle(recipe)
    @is_searching = false
    chart.write(made)
  }

  <button aria-busy={@is_searching} on.click={@is_pressed = true} ...>
    if @is_searching { "Counting to 100…" } else { children() }
  </button>
}

// The page gets a frame between attempts, in which to draw and to hear clicks.
fn find_puzzle(recipe: Recipe) -> Puzzle {
  var rng = random.new(Random.bytes(8).load_le64(0))
  loop {
    _ = await Window.next_frame()
    if generator.attempt(recipe, edit rng) is some(made) { return made }
  }
}
