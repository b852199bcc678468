// A puzzle is a plain and its clues. The clues are always read off a real answer.
import ./marks { Mark, Marks }
import ./plain { Plain, SeekerIndex }
import ./sight { Spot, in_view }

pub type Puzzle {
  pub readonly plain: Frozen<Plain>,
  pub readonly total: Size,
  // How many children each seeker sees.
  pub readonly sightings: List<Size>,
  // How many children are in each row, for the rows that say.
  pub readonly row_counts: List<Size?>,
  // This is private, so that code which looks at it has to say so, by calling `peek`.
  answer: List<Spot>,
}
  claim @sightings.size == @plain.seekers.size and @row_counts.size == @plain.width
  claim sight.are_apart(@answer) and every child in @answer { @plain.spots.has(child) }
  claim is_on(@plain, @answer)
  // Every clue is true of the answer.
  claim @total == @answer.size
  claim every i, seeker in @plain.seekers { @sightings[i] == in_view(seeker.spot, @answer) }
  claim every row, count in @row_counts { count is none or count == in_row(row, @answer) }

// The children stand on free spots of the plain, and are listed once each, in its order.
pub spec fn is_on(ground: Plain, children: [Spot]) -> Bool {
  identical(children, ground.spots.filter(spot => children.has(spot)))
}

pub spec fn in_row(row: Int, children: [Spot]) -> Int { children.count(child => child.row == row) }

pub fn count_seen(eye: Spot, children: [Spot]) -> Size {
  claim result == in_view(eye, children)

  sight.seen_from(eye, children).size
}

pub fn count_in_row(row: Int, children: [Spot]) -> Size {
  claim result == in_row(row, children)

  children.count(child => child.row == row)
}

// Any of `children` who aren't on a free spot of the plain are left out.
pub fn Puzzle.new(plain: Frozen<Plain>, children: [Spot], numbered_rows: [Int]) -> Puzzle {
  answer = plain.spots.filter(spot => children.has(spot))
  Puzzle {
    total: answer.size,
    sightings: plain.seekers.map(seeker => count_seen(seeker.spot, answer)),
    row_counts: List.filled_by(plain.width, row => if numbered_rows.has(row) {
      some(count_in_row(row, answer))
    } else {
      none
    }),
    plain,
    answer,
  }
}

// Every clue is true of these children.
pub spec fn Puzzle.is_true_of(self, children: [Spot]) -> Bool {
  children.size == @total
    and (every i, seeker in @plain.seekers { @sightings[i] == in_view(seeker.spot, children) })
    and (every row, count in @row_counts { count is none or count == in_row(row, children) })
}

pub spec fn Puzzle.is_answer(self, children: [Spot]) -> Bool {
  is_on(@plain, children) and @is_true_of(children)
}

// The answer that the clues were read off.
pub spec fn Puzzle.own_answer(self) -> List<Spot> {
  claim @is_answer(result)

  @answer
}

pub spec fn Puzzle.has_one_answer(self) -> Bool {
  every other: List<Spot> {
    if @is_answer(other) { other == @answer }
  }
}

pub spec fn mark_in(answer: [Spot], spot: Spot) -> Mark {
  if answer.has(spot) { :child } else { :nobody }
}

// This is an answer, and none of the marks goes against it.
pub spec fn Puzzle.could_end(self, known: Marks, answer: [Spot]) -> Bool {
  @is_answer(answer) and every spot in @plain.spots {
    known.at(spot) == :blank or known.at(spot) == mark_in(answer, spot)
  }
}

// A win is judged by the clues alone, and not by comparing with the answer.
pub fn Puzzle.is_solved_by(self, children: [Spot]) -> Bool {
  claim result == @is_true_of(children)
  claim if children == @answer { result }

  if children.size != @total { return false }
  for i, seeker in @plain.seekers {
    if count_seen(seeker.spot, children) != @sightings[i] { return false }
  }

  for row, count in @row_counts {
    if count is some(wanted) and count_in_row(row, children) != wanted { return false }
  }

  true
}

// If a puzzle has one answer, marks win exactly when they put the children there.
pub proof fn only_the_answer_wins(given: Puzzle, known: Marks) {
  require given.has_one_answer()
  claim given.is_solved_by(known.children(given.plain))
    == every spot in given.plain.spots { (known.at(spot) == :child) == given.peek(spot) }

  children = known.children(given.plain)
  filter_same(given.plain.spots, spot => known.at(spot) == :child, spot => children.has(spot))
}

// If every answer agrees with marks that leave no spot blank, there's only one.
pub proof fn full_marks_leave_one_answer(given: Puzzle, known: Marks) {
  require every answer: List<Spot> {
    if given.is_answer(answer) { given.could_end(known, answer) }
  }

  claim if known.count(given.plain.spots, :blank) == 0 { given.has_one_answer() }

  if known.count(given.plain.spots, :blank) > 0 { return }
  prove every other: List<Spot> {
    if given.is_answer(other) { other == given.answer }
  } by {
    filter_same(given.plain.spots, spot => other.has(spot), spot => given.answer.has(spot))
  }
}

// Whether a child stands here in the answer.
pub fn Puzzle.peek(self, spot: Spot) -> Bool { @answer.has(spot) }

// The seeker who sees the fewest, which is usually where to begin.
pub fn Puzzle.best_start(self) -> SeekerIndex {
  var best: SeekerIndex = 0
  for index, sees in @sightings {
    if sees < @sightings[best] { best = index }
  }

  best
}
