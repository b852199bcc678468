// Finds every answer to a puzzle by trying each way to place the children. It shares no code with
// the solver, and finds sight lines its own way, as directions in their lowest terms.
import ./helpers
import ./puzzle { Puzzle }
import ./sight { Spot }

// What one seeker sees. `line_of` gives each spot's line, and `loads` the children on each line.
data Watch { line_of: List<Int>, loads: List<Int>, unseen: Int }

data Search {
  spots: List<Spot>,
  // How many more each row must take. The rows with no number share the last of these.
  quotas: List<Int>,
  quota_of: List<Int>,
  watches: List<Watch>,
  unplaced: Int,
  placed: List<Spot> = [],
  answers: List<List<Spot>> = [],
}

pub fn all_answers(given: Puzzle) -> List<List<Spot>> {
  spots = given.plain.spots
  numbered = given.row_counts.map(count => Int(count else 0))
  var search = Search {
    spots,
    quotas: numbered + [given.total - numbered.sum()],
    quota_of: spots.map(spot => if given.row_counts[spot.row] is none {
      numbered.size
    } else {
      Int(spot.row)
    }),
    watches: List.filled_by(
      given.sightings.size,
      i => watch_from(given.plain.seekers[i].spot, spots, given.sightings[i]),
    ),
    unplaced: given.total,
  }

  search.go_on(0)
  search.answers
}

fn watch_from(eye: Spot, spots: [Spot], sees: Int) -> Watch {
  directions = spots.map(spot => {
    (across, down) = (spot.column - eye.column, spot.row - eye.row)
    (across / across.gcd(down), down / across.gcd(down))
  })

  line_of = directions.map(direction => Int(directions.find(direction) else panic("it's there")))
  Watch { line_of, loads: List.filled(spots.size, 0), unseen: sees }
}

fn Search.go_on(edit self, from: Int) {
  if @watches.any(watch => not (0 <= watch.unseen <= @unplaced)) { return }
  if @unplaced == 0 { @answers.push(@placed) }
  for next in from..=@spots.size - max(@unplaced, 1) {
    // A numbered row that's left short can't be made up later.
    if next > from
        and @spots[next].row != @spots[next - 1].row
        and @quotas[@spots[next - 1].row] > 0 {
      return
    }

    if @quotas[@quota_of[next]] == 0 { continue }
    @placed.push(@spots[next])
    @count(next, 1)
    @go_on(next + 1)
    @count(next, -1)
    _ = @placed.pop()
  }
}

fn Search.count(edit self, index: Int, change: Int) {
  @unplaced -= change
  @quotas[@quota_of[index]] -= change
  for edit watch in @watches {
    line = watch.line_of[index]
    was_occupied = watch.loads[line] > 0
    watch.loads[line] += change
    if was_occupied != (watch.loads[line] > 0) { watch.unseen -= change }
  }
}

test "the search finds all three lines on which two could hide from a corner" {
  given = helpers.puzzle_of(["S o o", ". . .", ". . ."])
  expect all_answers(given) == ["A2 A3", "B1 C1", "B2 C3"].map(line => helpers.spots(line))
}
