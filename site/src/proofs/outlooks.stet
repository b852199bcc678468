// Why a seeker's outlook is true of every answer that fits the marks.
part of deduction

// How many of the answer's children stand on these blank spots.
spec fn joiners(answer: [Spot], blanks: [Spot]) -> Int { blanks.count(spot => answer.has(spot)) }

spec fn all_joiners(answer: [Spot], lines: [OpenLine]) -> Int {
  lines.sum(line => joiners(answer, line.blanks))
}

spec fn lines_joined(answer: [Spot], lines: [OpenLine]) -> Int {
  lines.count(line => joiners(answer, line.blanks) > 0)
}

spec fn have_room(answer: [Spot], lines: [OpenLine]) -> Bool {
  every line in lines { joiners(answer, line.blanks) <= line.room }
}

spec fn are_blank(known: Marks, among: [Spot], lines: [OpenLine]) -> Bool {
  every line in lines {
    every spot in line.blanks { among.has(spot) and known.at(spot) == :blank }
  }
}

spec fn Outlook.is_on_blanks(self, known: Marks, among: [Spot]) -> Bool {
  are_blank(known, among, @occupied) and are_blank(known, among, @vacant)
}

spec fn Outlook.is_roomiest_first(self) -> Bool {
  every later in 0..@vacant.size {
    every earlier in 0..later { @vacant[earlier].room >= @vacant[later].room }
  }
}

// The answer adds `unplaced` children to these lines, and takes up as many vacant ones as are
// wanted.
spec fn Outlook.fits(self, answer: [Spot], unplaced: Int) -> Bool {
  have_room(answer, @occupied)
    and have_room(answer, @vacant)
    and all_joiners(answer, @occupied) + all_joiners(answer, @vacant) == unplaced
    and lines_joined(answer, @vacant) == @lines_wanted
}

// The same, for an outlook that has only been through some of the lines of a seeker who sees
// `sees`.
spec fn Outlook.covers(self, known: Marks, answer: [Spot], lines: [List<Spot>], sees: Int) -> Bool {
  have_room(answer, @occupied)
    and have_room(answer, @vacant)
    and all_joiners(answer, @occupied) + all_joiners(answer, @vacant)
      == lines.sum(line => newcomers(known, answer, line))
    and lines_joined(answer, @vacant) + sees
      == @lines_wanted + lines.count(line => line.any(spot => answer.has(spot)))
}

spec fn line_grows_by_its_blanks(known: Marks, answer: [Spot], line: [Spot]) -> Bool {
  added = joiners(answer, line.filter(spot => known.at(spot) == :blank))
  newcomers(known, answer, line) == added
    and line.any(spot => answer.has(spot))
      == (line.any(spot => known.at(spot) == :child) or added > 0)
}

proof fn line_grows(given: Puzzle, known: Marks, answer: [Spot], line: [Spot]) {
  require given.could_end(known, answer), every spot in line { given.plain.spots.has(spot) }
  claim line_grows_by_its_blanks(known, answer, line)
}

proof fn level_line_is_in_band(
  given: Puzzle,
  known: Marks,
  answer: [Spot],
  eye: Spot,
  line: [Spot],
  band: Band,
) {
  require given.could_end(known, answer),
    band.is_true(given, known),
    is_under(given, band.clue, eye)
  require sight.is_a_line(eye, given.plain.spots, line), any spot in line { spot.row == eye.row }
  claim newcomers(known, answer, line) <= newcomers(known, answer, band.spots)

  level = line.first_where(spot => spot.row == eye.row) else return
  prove every spot in line { spot.row == eye.row } by { prove sight.share_a_line(eye, level, spot) }
  filter_is(given.plain.spots, spot => is_under(given, band.clue, spot))
  prove sight.are_apart(band.spots)
  prove sight.are_apart(line)
  sight.count_among(band.spots, line, spot => known.at(spot) == :blank and answer.has(spot))
}

proof fn all_lines_fit(given: Puzzle, known: Marks, answer: [Spot], index: Int, outlook: Outlook) {
  require given.could_end(known, answer), 0 <= index < given.sightings.size
  require outlook.covers(known, answer, given.plain.seekers[index].lines, given.sightings[index])
  claim outlook.fits(answer, newcomers(known, answer, given.plain.spots))

  (seeker, spots) = (given.plain.seekers[index], given.plain.spots)
  sight.lines_add_up(
    seeker.spot,
    spots,
    seeker.lines,
    spot => known.at(spot) == :blank and answer.has(spot),
  )
  sight.sees_one_on_each_line(seeker.spot, spots, seeker.lines, spot => answer.has(spot))
}

proof fn order_is_ignored(a: Outlook, b: Outlook, answer: [Spot], unplaced: Int) {
  require a.fits(answer, unplaced), is_permutation(a.vacant, b.vacant)
  require identical(a.occupied, b.occupied), a.lines_wanted == b.lines_wanted
  claim b.fits(answer, unplaced)
}
