// What one clue says about the marks so far. This is the reasoning that a person would do, and it
// never looks at the answer.
import ./counting
import ./marks { Mark, Marks }
import ./puzzle { Puzzle, mark_in }
import ./sight { Spot }

part proofs/bands
part proofs/outlooks
part proofs/room

// The rows that have no number make one clue between them, since the total gives their sum.
pub type Clue = row(Int) | other_rows | seeker(Int)

// These are in order, from the easiest to notice to the hardest.
pub table Rule    | mark: Mark {
  rows_full       | :nobody
  rows_need_all   | :child
  sees_enough     | :nobody
  none_can_hide   | :nobody
  needs_all_lines | :child
  line_too_short  | :nobody
  lines_packed    | :child
}

pub data Step { clue: Clue, rule: Rule, spots: List<Spot> }

pub spec fn Step.holds_in(self, answer: [Spot]) -> Bool {
  every spot in @spots { mark_in(answer, spot) == @rule.mark }
}

// It marks at least one of these spots, and none that has a mark already.
pub spec fn Step.fills_blanks(self, known: Marks, among: [Spot]) -> Bool {
  @spots.size > 0 and every spot in @spots { among.has(spot) and known.at(spot) == :blank }
}

pub type Fault = too_many | too_few_spots | too_few_lines | too_many_hidden | too_little_cover

pub data Conflict { clue: Clue, fault: Fault }

// Some rows, and how many more children they must hold.
data Band { clue: Clue, spots: List<Spot>, missing: Int }

// A sight line that has a blank spot. Its room is the most children that could still join it.
data OpenLine { blanks: List<Spot>, room: Int }

// How things stand for one seeker. It counts lines and not spots, since a line adds one to what the
// seeker sees however many children stand along it.
data Outlook {
  occupied: List<OpenLine>,
  // These have no child yet. The roomiest is first.
  vacant: List<OpenLine>,
  // How many of the vacant lines must end up occupied.
  lines_wanted: Int,
}

// Returns the easiest step, or none if no clue settles anything by itself. It fails with a Conflict
// if a clue can no longer come true.
pub fn next_step(given: Puzzle, known: Marks) -> Step? {
  // A step holds in every answer that fits the marks, and a conflict means that none fits.
  claim every answer: List<Spot> {
    if given.could_end(known, answer) {
      succeeds and if result is some(step) { step.holds_in(answer) }
    }
  }

  claim if succeeds and result is some(step) { step.fills_blanks(known, given.plain.spots) }

  bands = checked_bands(given, known)
  for band in bands {
    if band_step(band, known) is some(step) { return step }
  }

  unplaced = count_unplaced(given, known)
  var steps = List<Step>()
  for index in 0..given.sightings.size {
    invariant every step in steps { step.fills_blanks(known, given.plain.spots) }
    invariant every answer: List<Spot> {
      if given.could_end(known, answer) {
        every step in steps { step.holds_in(answer) }
      }
    }

    outlook = checked_outlook(given, index, known, bands, unplaced)
    if outlook.easiest_rule(unplaced) is some((rule, spots)) {
      steps.push(Step { clue: :seeker(index), rule, spots })
    }
  }

  steps.min_by(step => Int(step.rule))
}

// The first clue that can no longer come true: the numbered rows from the top, then the other rows,
// then the seekers. next_step can miss a seeker's, since it stops once a row settles something.
pub fn first_broken(given: Puzzle, known: Marks) -> Conflict? {
  // No clue is called broken while the marks could still be finished to meet every clue.
  claim every answer: List<Spot> {
    if given.could_end(known, answer) { result is none }
  }

  bands = checked_bands(given, known) catch conflict { return conflict }
  unplaced = count_unplaced(given, known)
  for index in 0..given.sightings.size {
    _ = checked_outlook(given, index, known, bands, unplaced) catch conflict { return conflict }
  }

  none
}

// This and checked_outlook make every test of a clue, and fail with a Conflict if it's broken.
fn checked_bands(given: Puzzle, known: Marks) -> List<Band> {
  bands = bands_of(given, known)
  for band in bands { check_band(band, known) }
  bands
}

fn checked_outlook(
  given: Puzzle,
  index: Int,
  known: Marks,
  bands: [Band],
  unplaced: Int,
) -> Outlook {
  proved require every band in bands { band.is_true(given, known) }

  outlook = outlook_of(given, index, known, bands)
  if outlook.fault(unplaced) is some(fault) { fail Conflict { clue: :seeker(index), fault } }
  outlook
}

fn count_unplaced(given: Puzzle, known: Marks) -> Int {
  claim every answer: List<Spot> {
    if given.could_end(known, answer) { result == newcomers(known, answer, given.plain.spots) }
  } by {
    marked_and_new(given, known, answer, given.plain.spots)
  }

  given.total - known.count(given.plain.spots, :child)
}

pub fn clue_for_row(given: Puzzle, row: Int) -> Clue {
  if given.row_counts[row] is none { :other_rows } else { :row(row) }
}

// How many children the rows with no number hold between them.
pub fn left_for_other_rows(given: Puzzle) -> Int {
  given.total - given.row_counts.sum(count => count else 0)
}

// Whether one of the seeker's lines has more blank spots than its row would let it fill.
pub fn is_cramped_by_row(given: Puzzle, known: Marks, seeker: Int) -> Bool {
  outlook = outlook_of(given, seeker, known, bands_of(given, known))
  (outlook.occupied + outlook.vacant).any(line => line.room < line.blanks.size)
}

// The most children who could still join the seeker's occupied lines, and the roomiest others that
// they need. It's none if they see too many already.
pub fn room_for(given: Puzzle, known: Marks, seeker: Int) -> Int? {
  // While the marks can be finished, it never looks as if the rest wouldn't fit.
  claim every answer: List<Spot> {
    if given.could_end(known, answer) {
      result is some(room) and room >= given.total - known.count(given.plain.spots, :child)
    }
  }

  outlook = outlook_of(given, seeker, known, bands_of(given, known))
  prove every answer: List<Spot> {
    if given.could_end(known, answer) {
      outlook.lines_wanted >= 0
        and given.total - known.count(given.plain.spots, :child) <= outlook.most_room()
    }
  } by {
    marked_and_new(given, known, answer, given.plain.spots)
    wanted_lines_suffice(outlook, answer, newcomers(known, answer, given.plain.spots))
  }

  if outlook.lines_wanted < 0 { none } else { outlook.room() }
}

fn bands_of(given: Puzzle, known: Marks) -> List<Band> {
  claim every band in result { band.is_true(given, known) }

  var bands = List<Band>()
  for row, count in given.row_counts {
    if count is some(wanted) { bands.push(band_of(given, known, :row(row), wanted)) }
  }

  bands.push(band_of(given, known, :other_rows, left_for_other_rows(given)))
  bands
}

fn band_of(given: Puzzle, known: Marks, clue: Clue, wanted: Int) -> Band {
  proved require says(given, clue, wanted)
  claim result.is_true(given, known)

  spots = given.plain.spots.filter(spot => clue_for_row(given, spot.row) == clue)
  proof filter_same(
    given.plain.spots,
    spot => clue_for_row(given, spot.row) == clue,
    spot => is_under(given, clue, spot),
  )
  proof filter_is(given.plain.spots, spot => is_under(given, clue, spot))
  prove sight.are_apart(spots)
  prove every answer: List<Spot> {
    if given.could_end(known, answer) {
      wanted - known.count(spots, :child) == newcomers(known, answer, spots)
    }
  } by {
    band_holds_its_count(given, answer, clue, wanted)
    marked_and_new(given, known, answer, spots)
  }

  Band { clue, missing: wanted - known.count(spots, :child), spots }
}

fn check_band(band: Band, known: Marks) {
  claim every answer: List<Spot> {
    if band.missing == newcomers(known, answer, band.spots) { succeeds }
  }

  if band.missing < 0 { fail Conflict { clue: band.clue, fault: :too_many } }
  if band.missing > known.count(band.spots, :blank) {
    fail Conflict { clue: band.clue, fault: :too_few_spots }
  }
}

fn band_step(band: Band, known: Marks) -> Step? {
  claim if result is some(step) { step.fills_blanks(known, band.spots) }
  claim every answer: List<Spot> {
    if band.missing == newcomers(known, answer, band.spots) and result is some(step) {
      step.holds_in(answer)
    }
  }

  spots = known.blanks(band.spots)
  prove every answer: List<Spot> {
    newcomers(known, answer, band.spots) == spots.count(spot => answer.has(spot))
  }

  if spots.is_empty() { return none }
  if band.missing == 0 { return Step { clue: band.clue, rule: :rows_full, spots } }
  if band.missing == spots.size { return Step { clue: band.clue, rule: :rows_need_all, spots } }
  none
}

fn outlook_of(given: Puzzle, index: Int, known: Marks, bands: [Band]) -> Outlook {
  proved require every band in bands { band.is_true(given, known) }
  claim result.is_on_blanks(known, given.plain.spots) and result.is_roomiest_first()
  claim every answer: List<Spot> {
    if given.could_end(known, answer) {
      result.fits(answer, newcomers(known, answer, given.plain.spots))
    }
  }

  seeker = given.plain.seekers[index]
  own_clue = clue_for_row(given, seeker.spot.row)
  own_band = bands.first_where(band => band.clue == own_clue) else panic("every row has a band")
  var outlook = Outlook { occupied: [], vacant: [], lines_wanted: given.sightings[index] }
  for at, line in seeker.lines {
    invariant outlook.is_on_blanks(known, given.plain.spots)
    invariant every answer: List<Spot> {
      if given.could_end(known, answer) {
        outlook.covers(known, answer, seeker.lines[..at], given.sightings[index])
      }
    }

    prove sight.is_a_line(seeker.spot, given.plain.spots, line)
    prove every answer: List<Spot> {
      if given.could_end(known, answer) { line_grows_by_its_blanks(known, answer, line) }
    } by {
      line_grows(given, known, answer, line)
    }

    is_occupied = line.any(spot => known.at(spot) == :child)
    if is_occupied { outlook.lines_wanted -= 1 }
    blanks = known.blanks(line)
    if blanks.is_empty() { continue }

    // A line along the seeker's own row can't hold more than that row may, which is nobody if the
    // row is overfull.
    is_level = blanks[0].row == seeker.spot.row
    room = if is_level { own_band.missing.clamp(0, blanks.size) } else { blanks.size }
    prove every answer: List<Spot> {
      if given.could_end(known, answer) { joiners(answer, blanks) <= room }
    } by {
      prove if is_level { joiners(answer, blanks) <= own_band.missing } by {
        level_line_is_in_band(given, known, answer, seeker.spot, line, own_band)
      }
    }

    edit lines = if is_occupied { outlook.occupied } else { outlook.vacant }
    lines.push(OpenLine { blanks, room })
  }

  spec unsorted = outlook
  prove every answer: List<Spot> {
    if given.could_end(known, answer) {
      outlook.fits(answer, newcomers(known, answer, given.plain.spots))
    }
  } by {
    all_lines_fit(given, known, answer, index, outlook)
  }

  outlook.vacant.sort_by(line => -line.room)
  prove every answer: List<Spot> {
    if given.could_end(known, answer) {
      outlook.fits(answer, newcomers(known, answer, given.plain.spots))
    }
  } by {
    order_is_ignored(unsorted, outlook, answer, newcomers(known, answer, given.plain.spots))
  }

  outlook
}

// The most children that could still be added, by taking the roomiest lines.
fn Outlook.room(self) -> Int {
  claim result == @most_room()

  roomiest = @vacant[..min(@lines_wanted, @vacant.size)]
  @occupied.sum(line => line.room) + roomiest.sum(line => line.room)
}

fn Outlook.fault(self, unplaced: Int) -> Fault? {
  proved require @is_roomiest_first()
  claim every answer: List<Spot> {
    if @fits(answer, unplaced) { result is none }
  } by {
    wanted_lines_suffice(self, answer, unplaced)
  }

  if @lines_wanted < 0 { return :too_many }
  if @lines_wanted > @vacant.size { return :too_few_lines }
  if @lines_wanted > unplaced { return :too_many_hidden }
  if @room() < unplaced { return :too_little_cover }
  none
}

fn Outlook.easiest_rule(self, unplaced: Int) -> (Rule, List<Spot>)? {
  proved require @is_roomiest_first()
  claim if result is some((_, spots)) {
    spots.size > 0 and every spot in spots { @has_blank(spot) }
  }

  claim every answer: List<Spot> {
    if @fits(answer, unplaced) and result is some((rule, spots)) {
      every spot in spots { mark_in(answer, spot) == rule.mark }
    }
  }

  for rule in Rule.all {
    spots = @lines_settled_by(rule, unplaced).flat_map(line => line.blanks)
    if not spots.is_empty() { return (rule, spots) }
  }

  none
}

fn Outlook.lines_settled_by(self, rule: Rule, unplaced: Int) -> List<OpenLine> {
  proved require @is_roomiest_first()
  claim every line in result { @occupied.has(line) or @vacant.has(line) }
  claim every answer: List<Spot> {
    if @fits(answer, unplaced) { all_get(answer, result, rule.mark) }
  }

  match rule {
    :sees_enough if @lines_wanted == 0 => @vacant
    :none_can_hide if @lines_wanted == unplaced => @occupied
    :needs_all_lines if @lines_wanted == @vacant.size =>
      @vacant.filter(line => line.blanks.size == 1)
    :line_too_short if @lines_wanted > 0 => @lines_too_short(unplaced)
    :lines_packed if @room() == unplaced => @lines_to_pack()
    else => []
  }
}

// To use one of these lines, the seeker would have to give up a roomier one that can't be spared.
fn Outlook.lines_too_short(self, unplaced: Int) -> List<OpenLine> {
  proved require @is_roomiest_first()
  claim every line in result { @vacant.has(line) }
  claim every answer: List<Spot> {
    if @fits(answer, unplaced) { all_get(answer, result, :nobody) }
  } by {
    waste_is_limited(self, answer, unplaced, @vacant[@lines_wanted - 1].room)
  }

  room_on_others = @room() - @vacant[@lines_wanted - 1].room
  @vacant.filter(line => room_on_others + line.room < unplaced)
}

// With no room to spare, the occupied lines fill up, and so does each of the roomiest vacant ones
// unless another could take its place.
fn Outlook.lines_to_pack(self) -> List<OpenLine> {
  proved require @is_roomiest_first()
  claim every line in result { @occupied.has(line) or @vacant.has(line) }
  claim every answer: List<Spot> {
    if @fits(answer, @most_room()) { all_get(answer, result, :child) }
  } by {
    waste_is_limited(self, answer, @most_room(), @vacant.get(@lines_wanted)?.room else 0)
  }

  runner_up = @vacant.get(@lines_wanted)?.room else 0
  needed = @occupied + @vacant.filter(line => line.room > runner_up)
  needed.filter(line => line.room == line.blanks.size)
}
