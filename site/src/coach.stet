// The card that talks to the player.
import icons { Icon }
import ./game

pub view Coach() {
  <div class="coach" role="status">
    if game.is_solved { <Victory/> } else { <p>{advice()}</p> }
  </div>
}

fn advice() -> Text {
  if game.tallies.total.standing() != :short {
    return "That's everyone placed, but the clues don't all agree yet."
  }

  if game.level.tip.is_empty() {
    "Find where everyone stands. It never takes a guess."
  } else {
    game.level.tip
  }
}

view Victory() {
  <h3>"Found them all!"</h3>
  if game.next_unsolved is some(next) {
    <button class="primary" on.click={game.open(next.title)}>
      "Next puzzle"<Icon name={icons.arrow_right}/>
    </button>
  } else {
    <p>"That's every puzzle in the book."</p>
  }
}
