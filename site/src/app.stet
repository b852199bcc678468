// Nowhere to Hide, a puzzle about sight lines. This file lays out the page.
import icons { Icon }
import ./board { Board }
import ./coach { Coach }
import ./horizon { Horizon }
import ./panel { Heading, Seekers }
import ./picker { Picker }

view Page() {
  var is_choosing = false

  <div class="page light">
    <header class="masthead">
      <h1>"Nowhere to Hide"</h1>
      <button aria-label="Puzzles" on.click={@is_choosing = true}>
        <Icon name={icons.layout_grid}/><span class="wide-only">"Puzzles"</span>
      </button>
    </header>
    <Horizon/>
    <main>
      <Heading/>
      <Board/>
      <Seekers/>
      <Coach/>
    </main>
    if @is_choosing { <Picker on.close={@is_choosing = false}/> }
  </div>
}
