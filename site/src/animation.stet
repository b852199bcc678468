// Runs frames only while something is moving.
import ./game
import ./motion { Motion }

var latest = Motion {}
var is_motion_reduced = Window.matches_media("(prefers-reduced-motion: reduce)")

// A change in the scene shows here at once, and not a frame late.
pub live now = if @is_motion_reduced {
  motion.at_rest(game.scene)
} else {
  @latest.after(0.0, game.scene)
}

task animate {
  run while @now != motion.at_rest(game.scene)

  var last_frame = await Window.next_frame()
  loop {
    frame = await Window.next_frame()
    @latest = @latest.after((frame - last_frame) / 1000.0, game.scene)
    last_frame = frame
  }
}
