// The state of play, and every way to change it.
import storage
import ./book
import ./marks { Mark, Marks }
import ./plain { SeekerIndex }
import ./progress { Progress }
import ./scene { Scene }
import ./sight { Spot }
import ./tally

live saved = storage.slot("progress", Progress {})

// Each tab has its own puzzle open, and begins with the one that was opened last.
var title = @saved.value.last_opened
var chosen_seeker: SeekerIndex? = none

pub var pointed: Spot? = none

// What a click puts on a spot.
pub var tool = Mark.child

pub live solved_titles = @saved.value.solved
pub live level_index = book.levels.find_where(level => level.title == @title) else 0
pub live level = book.levels[@level_index]
pub live puzzle = @level.puzzle()
pub live marks = @saved.value.marks_for(@level.title)
pub live watcher = @chosen_seeker else @puzzle.best_start()
pub live tallies = tally.of(@puzzle, @marks)
pub live is_solved = is_won_by(@marks)

pub live scene = Scene {
  puzzle: @puzzle,
  marks: @marks,
  tallies: @tallies,
  watcher: @watcher,
  pointed: @pointed,
  is_solved: @is_solved,
}

// The next puzzle in the book that isn't solved yet, going round to the start if need be.
pub live next_unsolved = (book.levels[@level_index..] + book.levels[..@level_index]).first_where(
  level => not @solved_titles.has(level.title)
)

fn is_won_by(made: Marks) -> Bool { @puzzle.is_solved_by(made.children(@puzzle.plain)) }

pub fn open(title: Str) {
  @title = title
  @chosen_seeker = none
  @pointed = none
  @saved.change(it => it.last_opened = title)
}

pub fn watch_from(index: SeekerIndex) { @chosen_seeker = index }

pub fn point_at(spot: Spot?) { @pointed = spot }

// Puts the mark on the spot, or takes it off if it's there already. A seeker is selected instead.
pub fn toggle(spot: Spot, mark: Mark) {
  if @puzzle.plain.seeker_at(spot) is some(index) { return watch_from(index) }
  if @is_solved { return }
  var changed = copy @marks
  changed.set(spot, if @marks.at(spot) == mark { :blank } else { mark })
  save(changed)
}

fn save(made: Marks) {
  (open_title, is_won) = (copy @level.title, is_won_by(made))
  @saved.change(it => it.keep(open_title, made, is_won))
}
