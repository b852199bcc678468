// The dialog for choosing a puzzle.
import icons { Icon }
import widgets/dialog
import ./book { Level }
import ./game

pub view Picker(on.close) {
  live solved = book.levels.count(level => game.solved_titles.has(level.title))

  <dialog.Dialog class="picker" aria-label="Choose a puzzle" on.close={on.close()}>
    <header>
      <hgroup><h2>"Choose a puzzle"</h2><p>"{@solved} of {book.levels.size} solved"</p></hgroup>
      <button class="ghost icon" aria-label="Close" on.click={on.close()}>
        <Icon name={icons.x}/>
      </button>
    </header>
    <div class="levels">
      for index, level in book.levels {
        <Tile
          number={index + 1}
          level={level}
          on.choose={
            game.open(level.title)
            on.close()
          }
        />
      }
    </div>
  </dialog.Dialog>
}

view Tile(number: Int, level: Level, on.choose) {
  live is_solved = game.solved_titles.has(level.title)
  live is_open = level.title == game.level.title
  live width = level.chart.lines().size

  <button
    class="plain tile"
    class.solved={@is_solved}
    aria-label="{level.title}{if @is_solved { ", solved" } else { "" }}"
    aria-current={@is_open}
    autofocus={@is_open}
    on.click={on.choose()}
  >
    <span class="seal">
      if @is_solved { <Icon name={icons.check}/> } else { "{number}" }
    </span>
    <span><b>{level.title}</b><small>"{@width} × {@width}"</small></span>
  </button>
}
