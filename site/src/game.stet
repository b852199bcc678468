// The state of play, and every way to change it.
import ./book
import ./marks { Mark, Marks }
import ./plain { SeekerIndex }
import ./scene { Scene }
import ./sight { Spot }
import ./tally

pub live level = book.levels[0]
pub live puzzle = @level.puzzle()

pub var marks = Marks()
pub var watcher: SeekerIndex = 0
pub var pointed: Spot? = none

// What a click puts on a spot.
pub var tool = Mark.child

pub live tallies = tally.of(@puzzle, @marks)
pub live is_solved = @puzzle.is_solved_by(@marks.children(@puzzle.plain))

pub live scene = Scene {
  puzzle: @puzzle,
  marks: @marks,
  tallies: @tallies,
  watcher: @watcher,
  pointed: @pointed,
  is_solved: @is_solved,
}

pub fn watch_from(index: SeekerIndex) { @watcher = index }

pub fn point_at(spot: Spot?) { @pointed = spot }

pub fn pick_up(tool: Mark) { @tool = tool }

// Puts the mark on the spot, or takes it off if it's there already. A seeker is selected instead.
pub fn toggle(spot: Spot, mark: Mark) {
  if @puzzle.plain.seeker_at(spot) is some(index) { return watch_from(index) }
  if @is_solved { return }
  @marks.set(spot, if @marks.at(spot) == mark { :blank } else { mark })
}
