// The strip along the top of the page, which shows the view from the selected seeker's spot.
import browser
import ./animation
import ./art/scenery { Frame }
import ./art/vista
import ./game
import ./names
import ./panorama
import ./picture { Picture }

pub view Horizon() {
  var frame = Frame(0.0, 0.0)
  live watcher = names.seeker(game.watcher)

  // A tap has no pointermove. It's heard by its mouseup, which comes after a spot loses the focus.
  fn point_at_track(event: PointerEvent) {
    game.point_at(vista.spot_near(game.scene, @frame, event.x))
  }

  <figure class="horizon">
    <Picture
      id="horizon"
      class="vista"
      role="img"
      aria-label={description()}
      on.paint={
        @frame = Frame(F64(value.client_width), F64(value.client_height))
        vista.paint(value, game.scene, animation.now)
      }
      on.pointermove={point_at_track(event)}
      on.mouseup={point_at_track(event)}
      on.pointerleave={if not event.touch { game.point_at(none) }}
    />
    if vista.pointed_track(game.scene, @frame) is some(track) {
      <p class="sight-line" style.--along="{100.0 * track.x / max(@frame.width, 1.0)}%">
        "Sight line: {names.spots(track.ray.spots)}"
      </p>
    }
    <figcaption style.--seeker={@watcher.color}>
      <b>"{@watcher.title}’s view"</b>
      " “I can see {game.puzzle.sightings[game.watcher]} of you!”"
    </figcaption>
  </figure>
}

fn description() -> Text {
  turns = panorama.in_turning_order(game.scene.eye(), game.scene.rays())
  rays = turns.map(turn => turn.ray).filter(ray => not ray.children.is_empty())
  sightings = rays.map(ray => {
    is_tried = game.scene.is_tried(ray.children[0])
    front = "{names.spot(ray.children[0])}{if is_tried { " (trial)" } else { "" }}"
    if ray.hidden_count() == 0 { front } else { "{front} with {ray.hidden_count()} behind" }
  })

  "On the horizon: {if sightings.is_empty() { "nobody yet" } else { names.listed(sightings) }}"
}
