// All that the player has done to one puzzle: their firm marks, and perhaps a trial on top of them.
import json { Json }
import ./marks { Mark, Marks }
import ./plain { Plain }
import ./puzzle { Puzzle }
import ./sight { Spot }

// This isn't saved in the shape of Marks, so that no damage can make it read as firm marks.
pub type Trial { pub readonly supposition: Spot?, tried: Map<Spot, Mark> }
  // The supposition comes before any other mark, and is never rubbed out.
  claim if @supposition is some(spot) { @tried.has(spot) } else { @tried.is_empty() }
  claim every _, mark in @tried { mark != :blank }

pub Trial is Json

pub fn Trial.new() -> Trial { Trial { supposition: none, tried: Map() } }

pub fn Trial.at(self, spot: Spot) -> Mark { @tried.get(spot) else :blank }

// Whether its marks are all where they could have been made.
pub fn Trial.fits(self, ground: Plain, firm: Marks) -> Bool {
  @tried.all((spot, _) => ground.spots.has(spot) and firm.at(spot) == :blank)
}

fn Trial.set(edit self, spot: Spot, mark: Mark) {
  if @supposition == spot { return }
  if mark == :blank {
    _ = @tried.swap_remove(spot)
  } else {
    @tried[spot] = mark
    if @supposition is none { @supposition = spot }
  }
}

pub data Work { firm: Marks = Marks(), trial: Trial? = none }

pub fn Work.supposition(self) -> Spot? { @trial?.supposition }

pub fn Work.tried_at(self, spot: Spot) -> Mark { @trial?.at(spot) else :blank }

// The firm marks and the trial's, as every count and picture takes them.
pub fn Work.together(self) -> Marks {
  claim every spot: Spot {
    result.at(spot) == if @firm.at(spot) == :blank { @tried_at(spot) } else { @firm.at(spot) }
  }

  var all = copy @firm
  if @trial is some(trial) {
    for spot, mark in trial.tried {
      if @firm.at(spot) == :blank { all.set(spot, mark) }
    }
  }

  all
}

// A trial never wins.
pub fn Work.is_won(self, given: Puzzle) -> Bool {
  claim result == (@trial is none and given.is_true_of(@firm.children(given.plain)))

  @trial is none and given.is_solved_by(@firm.children(given.plain))
}

// Makes firm marks, or trial marks if there's a trial.
pub fn Work.painted(take self, spots: [Spot], mark: Mark) -> Work {
  claim if old @trial is none { result == Work { firm: old @firm.painted(spots, mark) } }

  // A trial goes on, and changes no firm mark. Its supposition stays as it is.
  claim if old @trial is not none { result.trial is not none and result.firm == old @firm }
  claim if old @supposition() is some(first) {
    result.supposition() == first and every spot: Spot {
      result.tried_at(spot)
        == if spots.has(spot) and spot != first and old @firm.at(spot) == :blank {
          mark
        } else {
          old @tried_at(spot)
        }
    }
  }

  if edit @trial is some(trial) {
    for spot in @firm.blanks(spots) { trial.set(spot, mark) }
  } else {
    @firm.set_all(spots, mark)
  }

  self
}

// Begins a trial, unless there's one already.
pub fn Work.begun(self) -> Work { Work { firm: @firm, trial: @trial else Trial() } }

pub fn Work.kept(self) -> Work { Work { firm: @together() } }

pub fn Work.dropped(self) -> Work { Work { firm: @firm } }

pub fn Work.ruled_out(self) -> Work {
  claim if @supposition() is some(first) {
    result.trial is none
      and result.firm.at(first) != :blank
      and result.firm.at(first) != @tried_at(first)
      and every spot: Spot { spot == first or result.firm.at(spot) == @firm.at(spot) }
  }

  first = @supposition() else return self
  Work { firm: @firm.painted([first], if @tried_at(first) == :child { :nobody } else { :child }) }
}

pub proof fn the_first_mark_is_the_supposition(firm: Marks, first: Spot, mark: Mark) {
  require firm.at(first) == :blank, mark != :blank

  spec tried = Work { firm }.begun().painted([first], mark)
  claim tried.supposition() == first
  claim every spot: Spot {
    tried.tried_at(spot) == if spot == first { mark } else { :blank }
  }
}

pub data Move { spots: List<Spot>, mark: Mark }

pub spec fn after_moves(start: Work, moves: [Move]) -> Work {
  last = moves.last() else return start
  after_moves(start, moves[..moves.size - 1]).painted(last.spots, last.mark)
}

// Whatever is marked during a trial, it doesn't win, and Drop leaves the marks that it began with.
pub proof fn a_trial_leaves_no_trace(given: Puzzle, firm: Marks, moves: [Move]) {
  spec tried = after_moves(Work { firm }.begun(), moves)
  claim tried.trial is not none and not tried.is_won(given)
  claim tried.dropped() == Work { firm }

  if moves.size > 0 {
    a_trial_leaves_no_trace(given, firm, moves[..moves.size - 1])
  }
}
