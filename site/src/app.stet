// Nowhere to Hide, a puzzle about sight lines. This file lays out the page.
import ./board { Board }
import ./game
import ./horizon { Horizon }

view Page() {
  <div class="page light">
    <Horizon/>
    <main>
      <Board/>
      <p role="status">
        if game.is_solved { "Found them all!" } else { {game.level.tip} }
      </p>
    </main>
  </div>
}
