// The buttons that begin and end a trial.
import ./game

// The group takes the focus when the button that had it goes.
pub view TrialButtons() {
  <div class="trial-buttons" role="group" aria-label="Trial" tabindex="-1">
    if game.is_in_trial {
      <button on.click={game.keep_trial()}>"Keep"</button>
      <button on.click={game.drop_trial()}>"Drop"</button>
      if game.can_rule_out {
        <button class="urged" on.click={game.rule_out()}>"Rule it out"</button>
      }
    } else if not game.is_solved {
      <button on.click={game.suppose()}>"Suppose"</button>
      if game.hint?.supposition() is not none {
        <button class="urged" on.click={game.try_hint()}>"Try it"</button>
      }
    }
  </div>
}
