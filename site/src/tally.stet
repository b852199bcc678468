// How each clue compares with the children that have been marked so far.
import ./marks { Marks }
import ./puzzle { Puzzle }
import ./sight

pub data Tally { have: Int, want: Int }

pub type Standing = short | met | over

pub fn Tally.standing(self) -> Standing {
  if @have < @want { :short } else if @have == @want { :met } else { :over }
}

pub data Tallies { total: Tally, seekers: List<Tally>, rows: List<Tally?> }

pub fn of(given: Puzzle, known: Marks) -> Tallies {
  // Each tally sets a clue beside the true count of what's been marked.
  spec placed = known.children(given.plain)
  claim result.total.want == given.total and result.total.have == placed.size
  claim result.seekers.size == given.sightings.size and every i, tally in result.seekers {
    tally.want == given.sightings[i]
      and tally.have == sight.in_view(given.plain.seekers[i].spot, placed)
  }

  claim result.rows.size == given.row_counts.size and every row, count in given.row_counts {
    if result.rows[row] is some(tally) {
      count == tally.want and tally.have == puzzle.in_row(row, placed)
    } else {
      count is none
    }
  }

  // Every clue shows as met just when these marks solve the puzzle, which outside a trial is a win.
  claim given.is_solved_by(known.children(given.plain))
    == (result.total.standing() == :met
      and result.seekers.all(tally => tally.standing() == :met)
      and result.rows.all(row => row is none or row?.standing() == :met))

  children = known.children(given.plain)
  Tallies {
    total: Tally { have: children.size, want: given.total },
    seekers: List.filled_by(given.sightings.size, i => Tally {
      have: puzzle.count_seen(given.plain.seekers[i].spot, children),
      want: given.sightings[i],
    }),
    rows: List.filled_by(given.row_counts.size, row => given.row_counts[row].map(want => Tally {
      have: puzzle.count_in_row(row, children),
      want,
    })),
  }
}
