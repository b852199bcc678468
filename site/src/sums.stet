// The figures that a seeker's hints rest on.
import ./deduction
import ./marks { Marks }
import ./plain { SeekerIndex }
import ./puzzle { Puzzle }
import ./sight
import ./tally { Tally }

// There's no room to give if the seeker sees too many.
pub data Sums { hidden: Tally, room: Int?, to_place: Int }

pub fn of(given: Puzzle, known: Marks, seeker: SeekerIndex) -> Sums {
  spec placed = known.children(given.plain)
  claim result.hidden.have
    == placed.count(child => sight.is_covered(given.plain.seekers[seeker].spot, child, placed))
  claim result.hidden.want == given.total - given.sightings[seeker]
  claim result.to_place == if placed.size < given.total { given.total - placed.size } else { 0 }

  (eye, children) = (given.plain.seekers[seeker].spot, known.children(given.plain))
  Sums {
    hidden: Tally {
      have: children.count(child => sight.is_hidden(eye, child, children)),
      want: given.total - given.sightings[seeker],
    },
    room: deduction.room_for(given, known, seeker),
    to_place: max(given.total - children.size, 0),
  }
}

pub fn Sums.in_words(self) -> Text {
  space = if @room is some(room) { "room for {room}, " } else { "" }
  "{@hidden.have} of {@hidden.want} hidden, {space}{@to_place} to place"
}
