// The plain: a canvas, with a clear button over each spot for the pointer, keys and screen readers.
import browser
import ./animation
import ./art/ground
import ./game
import ./names
import ./offset
import ./picture { Picture }
import ./plain
import ./sight { Spot }

const corner_radius = 16.0

// Where the mouse was last, while its button is held, and whether it has been to another spot.
var pressed: Spot? = none
var has_dragged = false

// The plain is one stop for Tab, which comes back to this spot.
var last_focused = Spot { column: 0, row: 0 }

live width = game.puzzle.plain.width
live tab_stop = nearest_spot(@last_focused.column, @last_focused.row)

// A drag doesn't carry on into a puzzle that another tab has put in this one's place.
task end_drag {
  restart on game.puzzle

  release()
}

fn nearest_spot(column: Int, row: Int) -> Spot {
  Spot { column: column.clamp(0, @width - 1), row: row.clamp(0, @width - 1) }
}

fn id_of(spot: Spot) -> HtmlName { "spot-{names.spot(spot)}" }

pub view Board() {
  <div class="board" style.--width={@width}>
    <div class="row-names" aria-hidden="true">
      for row in 0..@width { <span>{names.row(row)}</span> }
    </div>
    <div
      class="field"
      style.border-radius="{corner_radius}px"
      role="group"
      aria-label="The plain"
      on.pointerup={release()}
      on.pointerleave={leave(event)}
    >
      <Picture
        id="plain"
        class="ground"
        aria-hidden="true"
        on.paint={ground.paint(value, game.scene, animation.now, corner_radius: corner_radius)}
      />
      for spot in plain.grid(@width) key names.spot(spot) { <SpotButton spot={spot}/> }
    </div>
    <RowCounts/>
    <div class="column-names" aria-hidden="true">
      for column in 1..=@width { <span>"{column}"</span> }
    </div>
  </div>
}

view SpotButton(spot: Spot) {
  <button
    id={id_of(spot)}
    class="plain spot"
    aria-label="{names.spot(spot)}, {describe(spot)}{firmness(spot)}{hinted(spot)}"
    tabindex={if spot == @tab_stop { 0 } else { -1 }}
    on.click={click(spot, event)}
    on.contextmenu.prevent={game.toggle(spot, :nobody)}
    on.pointerdown={press(spot, event)}
    on.pointerenter={enter(spot, event)}
    on.keydown={press_key(spot, event)}
    on.focus={
      @last_focused = spot
      game.point_at(spot)
    }
    on.blur={game.point_at(none)}
  ></button>
}

// A drag that ends where it began is also a click, which mustn't undo the drag's work.
fn click(spot: Spot, event: PointerEvent) {
  is_from_key = event.click_count == 0
  if is_from_key or not @has_dragged { game.toggle(spot, game.tool) }
}

fn press(spot: Spot, event: PointerEvent) {
  release()
  @has_dragged = false
  if event.button == 0 and not event.touch { @pressed = spot }
}

fn enter(spot: Spot, event: PointerEvent) {
  game.point_at(spot)

  // The button may have been let go where the page couldn't hear it.
  if event.pressure == 0.0 { release() }
  last = @pressed else return
  @pressed = spot
  @has_dragged = true
  game.sweep([last, spot] + spots_between(last, spot))
}

// A quick drag is only reported now and then, but it must have passed over these.
fn spots_between(from: Spot, to: Spot) -> List<Spot> {
  plain.grid(@width).filter(spot => offset.blocks(spot.offset_from(from), to.offset_from(from)))
}

fn release() {
  @pressed = none
  game.end_sweep()
}

// A finger can't hover, so the line that it last touched stays lit.
fn leave(event: PointerEvent) {
  release()
  if not event.touch { game.point_at(none) }
}

fn press_key(spot: Spot, event: KeyEvent) {
  if event.ctrl or event.meta or event.alt { return }
  match event.key {
    "ArrowLeft" => move_focus(spot, -1, 0)
    "ArrowRight" => move_focus(spot, 1, 0)
    "ArrowUp" => move_focus(spot, 0, -1)
    "ArrowDown" => move_focus(spot, 0, 1)
    "x" | "X" => if not event.repeat { game.toggle(spot, :nobody) }
    else => return
  }

  event.prevent_default()
}

fn move_focus(from: Spot, across: Int, down: Int) {
  Window.focus(id_of(nearest_spot(from.column + across, from.row + down)))
}

// What a trial adds to a spot's label.
fn firmness(spot: Spot) -> Text {
  if not game.is_in_trial or game.marks.at(spot) == :blank { return "" }
  match game.scene.firmness_at(spot) {
    :firm => ", firm"
    :trial => ", a trial mark"
    :supposition => ", the supposition"
  }
}

// What the hint that's showing adds to a spot's label.
fn hinted(spot: Spot) -> Text {
  is_ringed = game.hint?.left_to_do(game.marks).has(spot) else false
  supposed = match game.scene.supposed_at(spot) {
    :blank => ""
    :child => ", a supposed child"
    :nobody => ", supposed empty"
  }

  "{supposed}{if is_ringed { ", ringed" } else { "" }}"
}

fn describe(spot: Spot) -> Text {
  if game.puzzle.plain.seeker_at(spot) is some(index) {
    return "{names.seeker(index).title}, who sees {game.puzzle.sightings[index]}"
  }

  watcher = names.seeker(game.watcher).title
  match game.marks.at(spot) {
    :blank => "unmarked"
    :nobody => "crossed out"
    :child if game.scene.is_hidden(spot) => "a child hidden from {watcher}"
    :child => "a child seen by {watcher}"
  }
}

view RowCounts() {
  <div class="row-counts">
    for row, tally in game.tallies.rows key row {
      <div>
        if tally is some(count) {
          <span
            class="count {count.standing().name}"
            role="img"
            aria-label="Row {names.row(row)} holds {count.want}, with {count.have} marked"
          >
            "{count.want}"
          </span>
        }
      </div>
    }
  </div>
}
