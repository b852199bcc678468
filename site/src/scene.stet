// All that the pictures are drawn from.
import ./hint { Hint }
import ./marks { Marks }
import ./plain { SeekerIndex }
import ./puzzle { Puzzle }
import ./sight { Spot }
import ./tally { Tallies }

pub data Scene {
  puzzle: Puzzle,
  marks: Marks,
  tallies: Tallies,
  // The seeker whose view is shown.
  watcher: SeekerIndex,
  pointed: Spot? = none,
  hint: Hint? = none,
  is_solved: Bool = false,
}

// One of the watcher's sight lines. Its spots and its children are in order from the nearest.
pub data Ray { spots: List<Spot>, children: List<Spot> }

pub fn Ray.hidden_count(self) -> Int { max(@children.size - 1, 0) }

pub fn Scene.eye(self) -> Spot { @puzzle.plain.seekers[@watcher].spot }

pub fn Scene.children(self) -> List<Spot> { @marks.children(@puzzle.plain) }

pub fn Scene.is_hidden(self, spot: Spot) -> Bool { sight.is_hidden(@eye(), spot, @children()) }

pub fn Scene.rays(self) -> List<Ray> {
  @puzzle.plain.seekers[@watcher].lines.map(spots => Ray {
    spots,
    children: spots.filter(spot => @marks.at(spot) == :child),
  })
}

pub fn Scene.is_pointed_at(self, ray: Ray) -> Bool {
  is_of_interest = not @is_solved or not ray.children.is_empty()
  is_of_interest and @pointed is some(spot) and ray.spots.has(spot)
}
