// The plain: a canvas, with a clear button over each spot's square. Keys and screen readers go by
// the buttons, but the pointer goes by what's painted, which may be a neighboring spot's.
import browser
import page
import ./aim
import ./animation
import ./art/brush { Point }
import ./art/ground
import ./art/staging
import ./game
import ./marks { Mark }
import ./names
import ./picture { Picture }
import ./plain
import ./press
import ./sight { Spot }

const corner_radius = 16.0

// The plain is one stop for Tab, which comes back to this spot.
var last_focused = Spot { column: 0, row: 0 }

live width = game.puzzle.plain.width
live tab_stop = nearest_spot(@last_focused.column, @last_focused.row)

fn nearest_spot(column: Int, row: Int) -> Spot {
  Spot { column: column.clamp(0, @width - 1), row: row.clamp(0, @width - 1) }
}

fn id_of(spot: Spot) -> HtmlName { "spot-{names.spot(spot)}" }

fn button_for(spot: Spot) -> Element {
  document.get_element_by_id(id_of(spot)) else panic("every spot has a button")
}

pub view Board() {
  <div class="board" style.--width={@width}>
    <div class="row-names" aria-hidden="true">
      for row in 0..@width { <span>{names.row(row)}</span> }
    </div>
    <div
      class="field"
      style.border-radius="{corner_radius}px"
      role="group"
      aria-label="The plain"
      on.pointerenter={move(event)}
      on.pointermove={move(event)}
      on.pointerup={
        press.move_to(place_under(event))
        press.release()
      }
      on.pointercancel={press.release()}
      on.pointerleave={leave(event)}
    >
      <Picture
        id="plain"
        class="ground"
        aria-hidden="true"
        on.paint={ground.paint(value, game.scene, animation.now, corner_radius: corner_radius)}
      />
      for spot in plain.grid(@width) key names.spot(spot) { <SpotButton spot={spot}/> }
    </div>
    <RowCounts/>
    <div class="column-names" aria-hidden="true">
      for column in 1..=@width { <span>"{column}"</span> }
    </div>
  </div>
}

view SpotButton(spot: Spot) {
  <button
    id={id_of(spot)}
    class="plain spot"
    aria-label="{names.spot(spot)}, {describe(spot)}{firmness(spot)}{hinted(spot)}"
    tabindex={if spot == @tab_stop { 0 } else { -1 }}
    on.click={mark(spot, game.tool, event.click_count > 0)}
    // A long touch and a Mac's Control-click send this too, and so does the menu key.
    on.contextmenu.prevent={mark(spot, :nobody, event.button == 2 or event.touch or event.ctrl)}
    // With on.pointermove here too, Stet would drop the click of a press that moved a few pixels.
    on.pointerdown={begin_press(spot, event)}
    on.mousedown.prevent={focus_pressed()}
    on.keydown={press_key(spot, event)}
    on.focus={
      @last_focused = spot
      game.point_at(spot)
    }
    on.blur={game.point_at(none)}
  ></button>
}

// Where the pointer is, in the units that the plain is drawn in.
fn place_under(event: PointerEvent) -> Point {
  box = page.rect("#plain") else panic("the plain is always drawn")
  share = brush.point((event.client_x - box.x) / box.width, (event.client_y - box.y) / box.height)
  share * (F64(@width) * staging.square)
}

// A key marks its own button's spot, but a press may be meant for a neighbor, or have been a drag.
fn mark(own_spot: Spot, made: Mark, is_from_pointer: Bool) {
  spot = (if is_from_pointer { press.target() } else { own_spot }) else return
  game.toggle(spot, made)
}

fn begin_press(own_spot: Spot, event: PointerEvent) {
  can_drag = event.button == 0 and not event.touch
  press.begin(place_under(event), can_drag)
  game.point_at(press.target())
  if not can_drag { return }

  // The drag is then heard even off the plain. The browser refuses a pointer that a script made up.
  button_for(own_spot).set_pointer_capture(event.id) catch _ { press.release() }
}

// The browser would give the focus to the button that was pressed, which may be a neighbor's.
fn focus_pressed() {
  if press.target() is some(spot) {
    button_for(spot).focus(focus_visible: false, prevent_scroll: true)
  }
}

fn move(event: PointerEvent) {
  if event.touch { return }
  place = place_under(event)
  game.point_at(aim.spot_at(game.scene, place))

  // The button may have been let go where the page couldn't hear it.
  if event.pressure == 0.0 { press.release() }
  press.move_to(place)
}

// A finger can't hover, so the line that it last touched stays lit.
fn leave(event: PointerEvent) {
  press.release()
  if not event.touch { game.point_at(none) }
}

fn press_key(spot: Spot, event: KeyEvent) {
  if event.ctrl or event.meta or event.alt { return }
  match event.key {
    "ArrowLeft" => move_focus(spot, -1, 0)
    "ArrowRight" => move_focus(spot, 1, 0)
    "ArrowUp" => move_focus(spot, 0, -1)
    "ArrowDown" => move_focus(spot, 0, 1)
    "x" | "X" => if not event.repeat { game.toggle(spot, :nobody) }
    else => return
  }

  event.prevent_default()
}

fn move_focus(from: Spot, across: Int, down: Int) {
  Window.focus(id_of(nearest_spot(from.column + across, from.row + down)))
}

// What a trial adds to a spot's label.
fn firmness(spot: Spot) -> Text {
  if not game.is_in_trial or game.marks.at(spot) == :blank { return "" }
  match game.scene.firmness_at(spot) {
    :firm => ", firm"
    :trial => ", a trial mark"
    :supposition => ", the supposition"
  }
}

// What the hint that's showing adds to a spot's label.
fn hinted(spot: Spot) -> Text {
  is_ringed = game.hint?.left_to_do(game.marks).has(spot) else false
  supposed = match game.scene.supposed_at(spot) {
    :blank => ""
    :child => ", a supposed child"
    :nobody => ", supposed empty"
  }

  "{supposed}{if is_ringed { ", ringed" } else { "" }}"
}

fn describe(spot: Spot) -> Text {
  if game.puzzle.plain.seeker_at(spot) is some(index) {
    return "{names.seeker(index).title}, who sees {game.puzzle.sightings[index]}"
  }

  watcher = names.seeker(game.watcher).title
  match game.marks.at(spot) {
    :blank => "unmarked"
    :nobody => "crossed out"
    :child if game.scene.is_hidden(spot) => "a child hidden from {watcher}"
    :child => "a child seen by {watcher}"
  }
}

view RowCounts() {
  <div class="row-counts">
    for row, tally in game.tallies.rows key row {
      <div>
        if tally is some(count) {
          <span
            class="count {count.standing().name}"
            role="img"
            aria-label="Row {names.row(row)} holds {count.want}, with {count.have} marked"
          >
            "{count.want}"
          </span>
        }
      </div>
    }
  </div>
}
