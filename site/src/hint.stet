// A hint is the easiest move from the player's own marks, or else the marks that are wrong.
import ./deduction { Clue }
import ./marks { Mark, Marks }
import ./plain { SeekerIndex }
import ./puzzle { Puzzle, mark_in }
import ./reasons
import ./sight { Spot }
import ./solver { Move }

pub data Hint {
  words: Text,
  // It says that these spots should have this mark. There are none if it has no step to give.
  spots: List<Spot>,
  mark: Mark,
  // The marks that it was asked about.
  asked_about: Marks,
  // The seeker from whose spot it's easiest to see why.
  seeker: SeekerIndex? = none,
  // The marks that would follow from something that it supposes.
  imagined: Marks = Marks(),
  is_for_trial: Bool = false,
}

// Returns none if there's nothing left to settle.
pub fn about(given: Puzzle, known: Marks) -> Hint? {
  spec answer = given.own_answer()

  // If any marks are wrong, it says to rub out exactly those.
  claim if not given.could_end(known, answer) {
    result is some(hint) and hint.mark == :blank and every spot: Spot {
      hint.spots.has(spot)
        == (given.plain.spots.has(spot)
          and known.at(spot) != :blank
          and known.at(spot) != mark_in(answer, spot))
    }
  }

  // Otherwise it only says what follows from the clues and the marks.
  claim if given.could_end(known, answer) and result is some(hint) {
    solver.are_forced(given, known, hint.spots, hint.mark)
  }

  // Whatever the marks were, none is wrong once the hint has been followed.
  claim if result is some(hint) {
    given.could_end(known.painted(hint.spots, hint.mark), answer)
  }

  wrong = mistakes(given, known)
  if not wrong.is_empty() {
    return Hint {
      words: reasons.for_mistakes(wrong),
      spots: wrong,
      mark: :blank,
      asked_about: known,
    }
  }

  // The player may have come by another road than the solver's, so any length of chain will do.
  giving(given, known, try solver.next_move(given, known, given.plain.spots.size))
}

// The easiest step that one clue forces, for marks that may be wrong but have broken no clue yet.
pub fn in_trial(given: Puzzle, known: Marks) -> Hint {
  // It supposes nothing, and never looks at the answer.
  claim result.imagined == Marks() and result.is_for_trial
  claim never uses Puzzle.peek

  // It only says what follows from the clues and the marks.
  claim result.spots.is_empty() or solver.are_forced(given, known, result.spots, result.mark)

  found = deduction.next_step(given, known) catch _ { panic("no clue is broken") }
  told = if found is some(step) {
    giving(given, known, :step(step))
  } else {
    Hint { words: reasons.for_no_step, spots: [], mark: :blank, asked_about: known }
  }

  Hint { ..told, is_for_trial: true }
}

fn giving(given: Puzzle, known: Marks, move: Move) -> Hint {
  Hint {
    words: reasons.for_move(given, known, move),
    spots: move.spots(),
    mark: move.mark(),
    asked_about: known,
    seeker: if deciding_clue(move) is :seeker(index) { SeekerIndex(index) } else { none },
    imagined: imagined_by(move),
  }
}

fn mistakes(given: Puzzle, known: Marks) -> List<Spot> {
  given.plain.spots.filter(
    spot => known.at(spot) == if given.peek(spot) { :nobody } else { :child }
  )
}

fn deciding_clue(move: Move) -> Clue {
  match move {
    :step(step) => step.clue
    :refutation(refutation) => refutation.conflict.clue
  }
}

fn imagined_by(move: Move) -> Marks {
  var imagined = Marks()
  if move is :refutation(refutation) {
    imagined.set(refutation.spot, refutation.supposed)
    for step in refutation.chain { imagined.set_all(step.spots, step.rule.mark) }
  }

  imagined
}

// What it begins by supposing, if anything.
pub fn Hint.supposition(self) -> (Spot, Mark)? {
  spot = try @spots.first()
  if @imagined.at(spot) == :blank { none } else { (spot, @imagined.at(spot)) }
}

// The spots that don't have the hint's mark yet.
pub fn Hint.left_to_do(self, known: Marks) -> List<Spot> {
  @spots.filter(spot => known.at(spot) != @mark)
}

// A hint stays while the player follows it by hand, and goes when they finish or do something else.
pub fn Hint.still_applies(self, known: Marks) -> Bool {
  // Following it late leaves the same marks as following it at once would have.
  claim if result {
    every spot: Spot {
      known.painted(@spots, @mark).at(spot) == @asked_about.painted(@spots, @mark).at(spot)
    }
  }

  done = @spots.filter(spot => known.at(spot) == @mark)
  (@spots.is_empty() or done.size < @spots.size) and known == @asked_about.painted(done, @mark)
}
