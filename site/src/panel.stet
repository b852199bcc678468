// The words and figures beside the plain.
import icons { Icon }
import ./art/lineup
import ./book
import ./game
import ./names
import ./picture { Picture }
import ./plain { SeekerIndex }
import ./sums
import ./tally { Tally }

pub view Heading() {
  live total = game.tallies.total

  <section class="heading">
    <hgroup>
      <p>
        if game.is_fresh {
          "Not in the book"
        } else {
          "Puzzle {game.level_index + 1} of {book.levels.size}"
        }
      </p>
      <h2>{game.level.title}</h2>
    </hgroup>
    <div class="total {@total.standing().name}">
      <p><b>"{@total.have} of {@total.want}"</b>" children placed"</p>
      <Picture class="lineup" aria-hidden="true" on.paint={lineup.paint(value, @total)}/>
    </div>
  </section>
}

pub view Sums() {
  live watcher = names.seeker(game.watcher)

  <p class="sums" style.--seeker={@watcher.color}>
    <b>{@watcher.title}</b>
    " "
    <span>{sums.of(game.puzzle, game.marks, game.watcher).in_words()}</span>
  </p>
}

pub view Seekers() {
  <div class="seekers" role="group" aria-label="Seekers">
    for index, tally in game.tallies.seekers key index {
      <SeekerButton index={index} tally={tally}/>
    }
  </div>
}

view SeekerButton(index: SeekerIndex, tally: Tally) {
  live seeker = names.seeker(index)

  <button
    class="plain seeker"
    style.--seeker={@seeker.color}
    aria-pressed={index == game.watcher}
    on.click={game.watch_from(index)}
  >
    <span class="name"><Icon name={icons.binoculars}/>{@seeker.title}</span>
    " "
    <span class="says">"sees "<b>"{tally.want}"</b></span>
    " "
    <span class="now {tally.standing().name}">
      match tally.standing() {
        :short => "{tally.have} so far"
        :met => "{tally.have} seen"
        :over => "{tally.have - tally.want} over"
      }
    </span>
  </button>
}
