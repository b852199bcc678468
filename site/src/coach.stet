// The card that talks to the player.
import icons { Icon }
import ./fresh { FreshButton }
import ./game
import ./generator
import ./marks { Mark }
import ./names
import ./reasons

pub view Coach() {
  live followable = if game.hint is some(hint) and not hint.spots.is_empty() { hint } else { none }

  <div class="coach" class.won={game.is_solved} class.hinting={game.hint is not none} tabindex="-1">
    <div role="status">
      if game.is_solved { <h3>"Found them all!"</h3> }
      <p>{advice()}</p>
    </div>
    if not game.is_solved {
      <button
        class.primary={@followable is not none}
        disabled={not game.can_hint}
        on.click={game.take_hint()}
      >
        <Icon name={icons.lightbulb}/>
        if @followable is some(hint) {
          {offer(hint.mark, hint.left_to_do(game.marks).size)}
        } else {
          "Hint"
        }
      </button>
    } else if not game.is_fresh and game.next_unsolved is some(next) {
      <button class="primary" on.click={game.open(next.title)}>
        "Next puzzle"<Icon name={icons.arrow_right}/>
      </button>
    } else {
      <FreshButton class="primary" recipe={generator.recipe_like(game.puzzle.plain.width)}>
        "Make a fresh one"
      </FreshButton>
    }
  </div>
}

fn advice() -> Text {
  if game.is_solved {
    if not game.is_fresh and game.next_unsolved is none {
      return "That’s every puzzle in the book."
    }

    return "Have a look from each seeker’s spot."
  }

  if game.hint is some(hint) { return hint.words }
  if game.is_in_trial { return trial_advice() }
  match game.tallies.total.standing() {
    :over => "That’s more children than are playing."
    :met => "That’s everyone placed, but the clues don’t all agree yet."
    :short if game.level.tip.is_empty() => "Find where everyone stands. It never takes a guess."
    :short => game.level.tip
  }
}

fn trial_advice() -> Text {
  if game.broken is some(conflict) {
    return "A clue is broken: {reasons.for_conflict(game.puzzle, conflict, :actual)}."
  }

  if game.meets_every_clue { return "Every clue is met. Keep this trial to win." }
  first = game.work.supposition()
    else return "Your firm marks are locked. Mark one spot as your supposition."

  who = if game.work.tried_at(first) == :child { "a child" } else { "nobody" }
  "You’re supposing that {who} stands at {names.spot(first)}. Mark what would follow."
}

fn offer(mark: Mark, count: Int) -> Text {
  them = if count == 1 { "it" } else { "them" }
  match mark {
    :child => if count == 1 { "Place the child" } else { "Place them" }
    :nobody => "Cross {them} out"
    :blank => "Rub {them} out"
  }
}
