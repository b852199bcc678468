// All that the player has done to one puzzle: their firm marks, and perhaps a trial on top of them.
import json { Json }
import ./marks { Mark, Marks }
import ./plain { Plain }
import ./puzzle { Puzzle }
import ./sight { Spot }

// This isn't saved in the shape of Marks, so that no damage can make it read as firm marks.
pub type Trial { pub readonly supposition: Spot?, tried: Map<Spot, Mark> }
  // The supposition comes before any other mark, and is never rubbed out.
  claim if @supposition is some(spot) { @tried.has(spot) } else { @tried.is_empty() }
  claim every _, mark in @tried { mark != :blank }

pub Trial is Json

pub fn Trial.new() -> Trial { Trial { supposition: none, tried: Map() } }

pub fn Trial.at(self, spot: Spot) -> Mark { @tried.get(spot) else :blank }

// Whether its marks are all where they could have been made.
pub fn Trial.fits(self, ground: Plain, firm: Marks) -> Bool {
  @tried.all((spot, _) => ground.spots.has(spot) and firm.at(spot) == :blank)
}

fn Trial.set(edit self, spot: Spot, mark: Mark) {
  if @supposition == spot { return }
  if mark == :blank {
    _ = @tried.swap_remove(spot)
  } else {
    @tried[spot] = mark
    if @supposition is none { @supposition = spot }
  }
}

fn Trial.set_all(edit self, spots: [Spot], mark: Mark) {
  for done, spot in spots {
    invariant @supposition
      == if old @supposition is none and mark != :blank {
        spots[..done].first()
      } else {
        old @supposition
      }

    invariant every other: Spot {
      @at(other)
        == if spots[..done].has(other) and old @supposition != other {
          mark
        } else {
          old @at(other)
        }
    }

    @set(spot, mark)
  }
}

pub data Work { firm: Marks = Marks(), trial: Trial? = none }

pub fn Work.supposition(self) -> Spot? { @trial?.supposition }

pub fn Work.tried_at(self, spot: Spot) -> Mark { @trial?.at(spot) else :blank }

// The firm marks and the trial's, as every count and picture takes them.
pub fn Work.together(self) -> Marks {
  claim every spot: Spot {
    result.at(spot) == if @firm.at(spot) == :blank { @tried_at(spot) } else { @firm.at(spot) }
  }

  var all = copy @firm
  if @trial is some(trial) {
    for spot, mark in trial.tried {
      invariant every other: Spot {
        all.at(other)
          == if @firm.at(other) == :blank and not _rest.has(other) {
            trial.at(other)
          } else {
            @firm.at(other)
          }
      }

      if @firm.at(spot) == :blank { all.set(spot, mark) }
    }
  }

  all
}

// A trial never wins.
pub fn Work.is_won(self, given: Puzzle) -> Bool {
  claim result == (@trial is none and given.is_true_of(@firm.children(given.plain)))

  @trial is none and given.is_solved_by(@firm.children(given.plain))
}

// Makes firm marks, or trial marks if there's a trial.
pub fn Work.painted(take self, spots: [Spot], mark: Mark) -> Work {
  claim if old @trial is none { result == Work { firm: old @firm.painted(spots, mark) } }

  // A trial goes on, and changes no firm mark. Its supposition stays as it is.
  claim if old @trial is not none { result.trial is not none and result.firm == old @firm }
  claim if old @supposition() is some(first) {
    result.supposition() == first and every spot: Spot {
      result.tried_at(spot)
        == if spots.has(spot) and spot != first and old @firm.at(spot) == :blank {
          mark
        } else {
          old @tried_at(spot)
        }
    }
  }

  // The first trial mark is the supposition.
  claim if old @trial is not none and old @supposition() is none and spots.size == 1 {
    result.supposition()
        == if old @firm.at(spots[0]) == :blank and mark != :blank { some(spots[0]) } else { none }
      and result.tried_at(spots[0]) == if old @firm.at(spots[0]) == :blank { mark } else { :blank }
  }

  if edit @trial is some(trial) {
    trial.set_all(@firm.blanks(spots), mark)
  } else {
    @firm.set_all(spots, mark)
  }

  self
}

// Begins a trial, unless there's one already.
pub fn Work.begun(self) -> Work {
  claim result.firm == @firm and result.trial is not none and result.supposition() == @supposition()
  claim every spot: Spot { result.tried_at(spot) == @tried_at(spot) }

  Work { firm: @firm, trial: @trial else Trial() }
}

pub fn Work.kept(self) -> Work {
  claim result.trial is none and result.firm == @together()

  Work { firm: @together() }
}

pub fn Work.dropped(self) -> Work {
  claim result.trial is none and result.firm == @firm

  Work { firm: @firm }
}

pub fn Work.ruled_out(self) -> Work {
  claim if @supposition() is some(first) {
    result.trial is none
      and result.firm.at(first) != :blank
      and result.firm.at(first) != @tried_at(first)
      and every spot: Spot { spot == first or result.firm.at(spot) == @firm.at(spot) }
  }

  first = @supposition() else return self
  Work { firm: @firm.painted([first], if @tried_at(first) == :child { :nobody } else { :child }) }
}
