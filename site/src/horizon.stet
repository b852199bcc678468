// The strip along the top of the page, which shows the view from the selected seeker's spot.
import browser
import ./animation
import ./art/scenery { Frame }
import ./art/vista
import ./game
import ./names
import ./panorama
import ./picture { Picture }

pub view Horizon() {
  live watcher = names.seeker(game.watcher)

  <figure>
    <Picture
      id="horizon"
      class="vista"
      role="img"
      aria-label={description()}
      on.paint={vista.paint(value, game.scene, animation.now)}
      on.pointermove={game.point_at(
        vista.spot_near(game.scene, Frame(event.width, event.height), event.x)
      )}
      on.pointerleave={game.point_at(none)}
    />
    <figcaption style.--seeker={@watcher.color}>
      <b>"{@watcher.title}’s view"</b>
      " “I can see {game.puzzle.sightings[game.watcher]} of you!”"
    </figcaption>
  </figure>
}

fn description() -> Text {
  turns = panorama.in_turning_order(game.scene.eye(), game.scene.rays())
  rays = turns.map(turn => turn.ray).filter(ray => not ray.children.is_empty())
  sightings = rays.map(ray => {
    front = names.spot(ray.children[0])
    if ray.hidden_count() == 0 { front } else { "{front} with {ray.hidden_count()} behind" }
  })

  "On the horizon: {if sightings.is_empty() { "nobody yet" } else { names.listed(sightings) }}"
}
