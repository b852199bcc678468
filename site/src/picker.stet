// The dialog for choosing a puzzle.
import icons { Icon }
import widgets/dialog
import ./book { Level }
import ./fresh { FreshButton }
import ./game
import ./generator { Recipe }
import ./sharing { CopyLink }

pub view Picker(on.close) {
  live solved = book.levels.count(level => game.solved_titles.has(level.title))

  <dialog.Dialog class="picker" aria-label="Choose a puzzle" on.close={on.close()}>
    <header>
      <hgroup><h2>"Choose a puzzle"</h2><p>"{@solved} of {book.levels.size} solved"</p></hgroup>
      <button class="ghost icon" aria-label="Close" on.click={on.close()}>
        <Icon name={icons.x}/>
      </button>
    </header>
    <div class="levels">
      for index, level in book.levels {
        <Tile seal="{index + 1}" level={level} on.open={on.close()}/>
      }
    </div>
    <hgroup>
      <h3>"Or make a fresh one"</h3>
      <p>"There’s always another. Each takes the place of the last."</p>
    </hgroup>
    <div class="recipes">
      for recipe in Recipe.all {
        <FreshButton recipe={recipe} on.ready={on.close()}>
          "New {recipe.width} × {recipe.width}"
        </FreshButton>
      }
      if game.fresh_level is some(level) { <Tile seal="★" level={level} on.open={on.close()}/> }
    </div>
    <CopyLink/>
  </dialog.Dialog>
}

view Tile(seal: Str, level: Level, on.open) {
  live is_solved = game.solved_titles.has(level.title)
  live is_open = level.title == game.level.title
  live width = level.chart.lines().size

  <button
    class="plain tile"
    class.solved={@is_solved}
    aria-label="{level.title}{if @is_solved { ", solved" } else { "" }}"
    aria-current={@is_open}
    autofocus={@is_open}
    on.click={
      game.open(level.title)
      on.open()
    }
  >
    <span class="seal">
      if @is_solved { <Icon name={icons.check}/> } else { {seal} }
    </span>
    <span><b>{level.title}</b><small>"{@width} × {@width}"</small></span>
  </button>
}
