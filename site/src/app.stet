// Nowhere to Hide, a puzzle about sight lines. This file lays out the page.
import icons { Icon }
import widgets/shortcuts
import widgets/tooltips
import ./board { Board }
import ./coach { Coach }
import ./commands
import ./horizon { Horizon }
import ./panel { Heading, Seekers }
import ./picker { Picker }
import ./toolbar { Toolbar }

view Page() {
  var is_choosing = false
  var keys = shortcuts.Listener()

  <div
    class="page light"
    on.keydown={if @keys.press(event, commands.all) is some(order) { commands.run(order) }}
  >
    <header class="masthead">
      <h1>"Nowhere to Hide"</h1>
      <button aria-label="Puzzles" on.click={@is_choosing = true}>
        <Icon name={icons.layout_grid}/><span class="wide-only">"Puzzles"</span>
      </button>
    </header>
    <Horizon/>
    <main>
      <Heading/>
      <Board/>
      <Seekers/>
      <Toolbar/>
      <Coach/>
    </main>
    <tooltips.Tooltips/>
    if @is_choosing { <Picker on.close={@is_choosing = false}/> }
  </div>
}
