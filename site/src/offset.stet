// The geometry of sight, measured from the seeker's eye. It's all in whole numbers, so a child who
// is nearly in line with another is never taken to be hidden.

pub const widest_plain = 7

pub type Displacement = Int where -widest_plain < it < widest_plain

// Where something stands, relative to the eye.
pub data Offset { across: Displacement, down: Displacement }

// The length of a walk along rows and columns, which is enough to order the spots on one line.
pub fn Offset.paces(self) -> Int { @across.abs() + @down.abs() }

// The brief's rule: `near` is some fraction of the way to `far`, and is at neither end.
pub spec fn is_on_the_way(near: Offset, far: Offset) -> Bool {
  (far.across != 0 or far.down != 0) and any whole in 2..widest_plain {
    any part in 1..whole { is_fraction_of(near, far, part, whole) }
  }
}

spec fn is_fraction_of(near: Offset, far: Offset, part: Int, whole: Int) -> Bool {
  whole * near.across == part * far.across and whole * near.down == part * far.down
}

// Whether two offsets point exactly the same way. Opposite ones don't.
pub fn are_in_line(a: Offset, b: Offset) -> Bool {
  a.across * b.down == a.down * b.across and a.across * b.across + a.down * b.down > 0
}

pub fn blocks(near: Offset, far: Offset) -> Bool {
  claim result == is_on_the_way(near, far)

  proof fraction_blocks(near, far)
  proof blocker_is_a_fraction(near, far)
  are_in_line(near, far) and near.paces() < far.paces()
}

proof fn fraction_blocks(near: Offset, far: Offset) {
  claim if is_on_the_way(near, far) { are_in_line(near, far) and near.paces() < far.paces() } by {
    cases near.across
  }
}

proof fn blocker_is_a_fraction(near: Offset, far: Offset) {
  claim if are_in_line(near, far) and near.paces() < far.paces() { is_on_the_way(near, far) }

  if not (are_in_line(near, far) and near.paces() < far.paces()) { return }

  // The fraction can be read off the axis along which the two have moved further.
  part = max(near.across.abs(), near.down.abs())
  whole = max(far.across.abs(), far.down.abs())
  prove 1 <= part < whole and is_fraction_of(near, far, part, whole)
}

// Two lines that have a spot in common are the same line.
pub proof fn lines_never_meet(shared: Offset, a: Offset, b: Offset) {
  claim if are_in_line(a, shared) and are_in_line(b, shared) { are_in_line(a, b) }
}

// Of two spots on one line, one is the nearer.
pub proof fn lines_have_no_ties(a: Offset, b: Offset) {
  claim if are_in_line(a, b) and a.paces() == b.paces() { a == b }
}
