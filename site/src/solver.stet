// Works a puzzle through a move at a time, without guessing. Each move holds in every answer, so a
// puzzle that this finishes has only one.
import ./deduction { Conflict, Step }
import ./marks { Mark, Marks }
import ./puzzle { Puzzle }
import ./sight { Spot }

// If `spot` had the mark `supposed`, the steps of `chain` would follow, and end in `conflict`.
pub data Refutation { spot: Spot, supposed: Mark, chain: List<Step>, conflict: Conflict }

pub type Move = step(Step) | refutation(Refutation)

pub fn Move.spots(self) -> List<Spot> {
  match self {
    :step(step) => step.spots
    :refutation(refutation) => [refutation.spot]
  }
}

pub fn Move.mark(self) -> Mark {
  match self {
    :step(step) => step.rule.mark
    :refutation(refutation) => if refutation.supposed == :child { :nobody } else { :child }
  }
}

// A puzzle never asks anyone to hold more than this many steps in their head.
const longest_fair_chain = 2

pub data Attempt { moves: List<Move>, blanks_left: Int }

// Goes as far as it can with no more than this many refutations.
pub fn solve(given: Puzzle, refutations: Int) -> Attempt {
  var known = Marks(), moves = List<Move>(), refutations_left = refutations
  loop {
    longest_chain = if refutations_left > 0 { longest_fair_chain } else { 0 }
    move = next_move(given, known, longest_chain) else break
    if move is :refutation(_) { refutations_left -= 1 }
    known.set_all(move.spots(), move.mark())
    moves.push(move)
  }

  Attempt { moves, blanks_left: known.count(given.plain.spots, :blank) }
}

// Returns the easiest move, for marks that have no mistake in them.
pub fn next_move(given: Puzzle, known: Marks, longest_chain: Int) -> Move? {
  found = deduction.next_step(given, known) catch _ { panic("the answer fits these marks") }
  if found is some(step) { return :step(step) }
  if longest_chain == 0 { return none }
  :refutation(try shortest_refutation(given, known, longest_chain))
}

fn shortest_refutation(given: Puzzle, known: Marks, longest_chain: Int) -> Refutation? {
  var best: Refutation? = none, limit = longest_chain
  for supposed in [Mark.child, Mark.nobody] {
    for spot in known.blanks(given.plain.spots) {
      found = refute(given, known, spot, supposed, limit) else continue
      if found.chain.size <= 1 { return found }
      limit = found.chain.size - 1
      best = found
    }
  }

  best
}

fn refute(given: Puzzle, known: Marks, spot: Spot, supposed: Mark, limit: Int) -> Refutation? {
  var trial = copy known, chain = List<Step>()
  trial.set(spot, supposed)
  loop {
    found = deduction.next_step(given, trial) catch conflict {
      return Refutation { spot, supposed, chain, conflict }
    }

    step = try found
    if chain.size == limit { return none }
    trial.set_all(step.spots, step.rule.mark)
    chain.push(step)
  }
}
