// All that the pictures are drawn from.
import ./counting
import ./hint { Hint }
import ./marks { Mark, Marks }
import ./plain { SeekerIndex }
import ./puzzle { Puzzle }
import ./sight { Spot }
import ./tally { Tallies }
import ./work { Trial }

pub data Scene {
  puzzle: Puzzle,
  // The firm marks and the trial's together.
  marks: Marks,
  trial: Trial? = none,
  tallies: Tallies,
  // The seeker whose view is shown.
  watcher: SeekerIndex,
  pointed: Spot? = none,
  hint: Hint? = none,
  is_solved: Bool = false,
}

// One of the watcher's sight lines. Its spots and its children are in order from the nearest.
pub data Ray { spots: List<Spot>, children: List<Spot> }

pub fn Ray.hidden_count(self) -> Int { max(@children.size - 1, 0) }

// If anyone is on the ray, its first child is seen, and hides as many as it says.
pub spec fn Ray.shows(self, eye: Spot, children: [Spot]) -> Bool {
  front = @children.first() else return @hidden_count() == 0
  children.has(front)
    and not sight.is_covered(eye, front, children)
    and @hidden_count() == children.count(child => sight.stands_between(eye, front, child))
}

pub fn Scene.eye(self) -> Spot { @puzzle.plain.seekers[@watcher].spot }

pub fn Scene.children(self) -> List<Spot> { @marks.children(@puzzle.plain) }

pub fn Scene.is_hidden(self, spot: Spot) -> Bool { sight.is_hidden(@eye(), spot, @children()) }

pub type Firmness = firm | trial | supposition

pub fn Scene.firmness_at(self, spot: Spot) -> Firmness {
  trial = @trial else return :firm
  if trial.supposition == spot { return :supposition }
  if trial.at(spot) == :blank { :firm } else { :trial }
}

// Whether the spot's mark is a trial's, as the supposition is too.
pub fn Scene.is_tried(self, spot: Spot) -> Bool { @firmness_at(spot) != :firm }

// What the hint that's showing supposes of a spot, which is :blank if it supposes nothing.
pub fn Scene.supposed_at(self, spot: Spot) -> Mark { @hint?.imagined.at(spot) else :blank }

pub fn Scene.rays(self) -> List<Ray> {
  spec eye = @eye()
  spec children = @children()
  claim result.map(ray => ray.spots) == @puzzle.plain.seekers[@watcher].lines
  claim every ray in result { ray.shows(eye, children) }

  // Everyone who's seen is at the front of a ray, and no more rays than that have anyone on them.
  claim every child in children {
    if not sight.is_covered(eye, child, children) {
      result.any(ray => ray.children.first() == child)
    }
  }

  claim result.count(ray => not ray.children.is_empty()) == sight.in_view(eye, children)

  (ground, seeker) = (@puzzle.plain, @puzzle.plain.seekers[@watcher])
  rays = seeker.lines.map(spots => Ray {
    spots,
    children: spots.filter(spot => @marks.at(spot) == :child),
  })

  prove identical(children, ground.spots.filter(spot => @marks.at(spot) == :child))
  prove every i, ray in rays { ray.shows(eye, children) } by {
    prove sight.is_a_line(eye, ground.spots, seeker.lines[i])
    sight.front_hides_the_rest(
      eye,
      ground.spots,
      seeker.lines[i],
      spot => @marks.at(spot) == :child,
    )
  }

  prove every child in children {
    if not sight.is_covered(eye, child, children) { rays.any(ray => ray.children.first() == child) }
  } by {
    prove seeker.lines.count(line => line.has(child)) == 1
    prove every i, line in seeker.lines {
      if line.has(child) { rays[i].children.first() == child }
    } by {
      prove sight.is_a_line(eye, ground.spots, line)
      sight.front_hides_the_rest(eye, ground.spots, line, spot => @marks.at(spot) == :child)
    }
  }

  proof sight.sees_one_on_each_line(
    eye,
    ground.spots,
    seeker.lines,
    spot => @marks.at(spot) == :child,
  )
  proof counting.counts_match(
    rays,
    ray => not ray.children.is_empty(),
    seeker.lines,
    line => line.any(spot => @marks.at(spot) == :child),
  )
  rays
}

pub fn Scene.is_pointed_at(self, ray: Ray) -> Bool {
  is_of_interest = not @is_solved or not ray.children.is_empty()
  is_of_interest and @pointed is some(spot) and ray.spots.has(spot)
}
