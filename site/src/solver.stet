// Works a puzzle through a move at a time, without guessing. Each move holds in every answer, so a
// puzzle that this finishes has only one.
import ./deduction { Conflict, Step }
import ./marks { Mark, Marks }
import ./puzzle { Puzzle, mark_in }
import ./sight { Spot }

// If `spot` had the mark `supposed`, the steps of `chain` would follow, and end in `conflict`.
pub data Refutation { spot: Spot, supposed: Mark, chain: List<Step>, conflict: Conflict }

pub type Move = step(Step) | refutation(Refutation)

pub fn Move.spots(self) -> List<Spot> {
  match self {
    :step(step) => step.spots
    :refutation(refutation) => [refutation.spot]
  }
}

pub fn Move.mark(self) -> Mark {
  match self {
    :step(step) => step.rule.mark
    :refutation(refutation) => if refutation.supposed == :child { :nobody } else { :child }
  }
}

// These spots are blank, and have this mark in every answer that fits the marks so far.
pub spec fn are_forced(given: Puzzle, known: Marks, spots: [Spot], mark: Mark) -> Bool {
  spots.size > 0
    and (every spot in spots { given.plain.spots.has(spot) and known.at(spot) == :blank })
    and every answer: List<Spot> {
      if given.could_end(known, answer) {
        every spot in spots { mark_in(answer, spot) == mark }
      }
    }
}

// No answer that fits the marks has what this supposes, on a spot that's still blank.
spec fn Refutation.is_true(self, given: Puzzle, known: Marks) -> Bool {
  @supposed != :blank
    and given.plain.spots.has(@spot)
    and known.at(@spot) == :blank
    and every answer: List<Spot> {
      if given.could_end(known, answer) { mark_in(answer, @spot) != @supposed }
    }
}

// A puzzle never asks anyone to hold more than this many steps in their head.
const longest_fair_chain = 2

pub data Attempt { moves: List<Move>, blanks_left: Size }

// Goes as far as it can with no more than this many refutations.
pub fn solve(given: Puzzle, refutations: Int) -> Attempt {
  claim if result.blanks_left == 0 { given.has_one_answer() }

  var known = Marks(), moves = List<Move>(), refutations_left = refutations
  loop {
    // The marks never rule an answer out, so once they're complete, all the answers are the same.
    invariant every answer: List<Spot> {
      if given.is_answer(answer) { given.could_end(known, answer) }
    }

    longest_chain = if refutations_left > 0 { longest_fair_chain } else { 0 }
    move = next_move(given, known, longest_chain) else break
    if move is :refutation(_) { refutations_left -= 1 }
    known.set_all(move.spots(), move.mark())
    moves.push(move)
  }

  proof puzzle.full_marks_leave_one_answer(given, known)
  Attempt { moves, blanks_left: known.count(given.plain.spots, :blank) }
}

// Returns the easiest move, for marks that have no mistake in them.
pub fn next_move(given: Puzzle, known: Marks, longest_chain: Int) -> Move? {
  proved require given.could_end(known, given.own_answer())
  claim if result is some(move) { are_forced(given, known, move.spots(), move.mark()) }

  found = deduction.next_step(given, known) catch _ { panic("the answer fits these marks") }
  if found is some(step) { return :step(step) }
  if longest_chain == 0 { return none }
  :refutation(try shortest_refutation(given, known, longest_chain))
}

fn shortest_refutation(given: Puzzle, known: Marks, longest_chain: Int) -> Refutation? {
  claim if result is some(found) { found.is_true(given, known) }

  var best: Refutation? = none, limit = longest_chain
  for supposed in [Mark.child, Mark.nobody] {
    for spot in known.blanks(given.plain.spots) {
      found = refute(given, known, spot, supposed, limit) else continue
      if found.chain.size <= 1 { return found }
      limit = found.chain.size - 1
      best = found
    }
  }

  best
}

fn refute(given: Puzzle, known: Marks, spot: Spot, supposed: Mark, limit: Int) -> Refutation? {
  proved require supposed != :blank and given.plain.spots.has(spot) and known.at(spot) == :blank
  claim if result is some(found) { found.is_true(given, known) }

  var imagined = copy known, chain = List<Step>()
  imagined.set(spot, supposed)
  loop {
    // An answer that had what's supposed would fit the whole chain, so a conflict rules it out.
    invariant every answer: List<Spot> {
      if given.could_end(known, answer) and mark_in(answer, spot) == supposed {
        given.could_end(imagined, answer)
      }
    }

    found = deduction.next_step(given, imagined) catch conflict {
      return Refutation { spot, supposed, chain, conflict }
    }

    step = try found
    if chain.size == limit { return none }
    imagined.set_all(step.spots, step.rule.mark)
    chain.push(step)
  }
}
