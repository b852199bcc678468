// The plain: a canvas, with a clear button over each spot for the pointer, keys and screen readers.
import browser
import ./art/ground
import ./game
import ./names
import ./plain
import ./sight { Spot }

pub view Board() {
  var resizes = 0
  live width = game.puzzle.plain.width

  task repaint {
    restart on game.scene, @resizes

    await next_draw()
    ground.paint(document.element("canvas#plain"), game.scene)
  }

  <div class="board" style.--width={@width}>
    <div class="row-names" aria-hidden="true">
      for row in 0..@width { <span>{names.row(row)}</span> }
    </div>
    <div class="field" role="group" aria-label="The plain" on.pointerleave={game.point_at(none)}>
      <canvas
        id="plain"
        aria-hidden="true"
        on.mount={ResizeObserver(_ => @resizes += 1).observe(element)}
      ></canvas>
      for spot in plain.grid(@width) key names.spot(spot) { <SpotButton spot={spot}/> }
    </div>
    <RowCounts/>
    <div class="column-names" aria-hidden="true">
      for column in 1..=@width { <span>"{column}"</span> }
    </div>
  </div>
}

view SpotButton(spot: Spot) {
  <button
    id="spot-{names.spot(spot)}"
    class="plain spot"
    aria-label="{names.spot(spot)}, {describe(spot)}"
    on.click={game.toggle(spot, game.tool)}
    on.contextmenu.prevent={game.toggle(spot, :nobody)}
    on.pointerenter={game.point_at(spot)}
  ></button>
}

fn describe(spot: Spot) -> Text {
  if game.puzzle.plain.seeker_at(spot) is some(index) {
    return "{names.seeker(index).title}, who sees {game.puzzle.sightings[index]}"
  }

  watcher = names.seeker(game.watcher).title
  match game.marks.at(spot) {
    :blank => "unmarked"
    :nobody => "crossed out"
    :child if game.scene.is_hidden(spot) => "a child hidden from {watcher}"
    :child => "a child seen by {watcher}"
  }
}

view RowCounts() {
  <div class="row-counts">
    for row, tally in game.tallies.rows key row {
      <div>
        if tally is some(count) {
          <span
            class="count {count.standing().name}"
            role="img"
            aria-label="Row {names.row(row)} holds {count.want}, with {count.have} marked"
          >
            "{count.want}"
          </span>
        }
      </div>
    }
  </div>
}
