// Why the rules about a seeker's lines hold in every answer that fits the outlook.
part of deduction

spec fn Outlook.has_blank(self, spot: Spot) -> Bool {
  @occupied.any(line => line.blanks.has(spot)) or @vacant.any(line => line.blanks.has(spot))
}

// The answer gives this mark to every blank spot of these lines.
spec fn all_get(answer: [Spot], lines: [OpenLine], mark: Mark) -> Bool {
  every line in lines {
    every spot in line.blanks { mark_in(answer, spot) == mark }
  }
}

spec fn Outlook.most_room(self) -> Int {
  @occupied.sum(line => line.room)
    + @vacant[..@lines_wanted.clamp(0, @vacant.size)].sum(line => line.room)
}

proof fn wanted_lines_suffice(outlook: Outlook, answer: [Spot], unplaced: Int) {
  require outlook.is_roomiest_first(), outlook.fits(answer, unplaced)
  claim 0 <= outlook.lines_wanted <= outlook.vacant.size
  claim outlook.lines_wanted <= unplaced <= outlook.most_room()

  waste_is_limited(outlook, answer, unplaced, outlook.vacant.get(outlook.lines_wanted)?.room else 0)
}

// Say that the wanted lines with the most room each have `bar` or more, and the others no more. An
// answer wastes room on a vacant line if it leaves spots empty there, passes over a line that's
// above the bar, or takes up one that's below it.
spec fn waste(answer: [Spot], line: OpenLine, bar: Int) -> Int {
  joined = joiners(answer, line.blanks)
  if joined > 0 { max(line.room, bar) - joined } else { max(line.room - bar, 0) }
}

// All the waste adds up to the room that there is to spare, so no one line wastes more.
proof fn waste_is_limited(outlook: Outlook, answer: [Spot], unplaced: Int, bar: Int) {
  require outlook.is_roomiest_first(), outlook.fits(answer, unplaced)
  require every i, line in outlook.vacant {
    if i < outlook.lines_wanted { line.room >= bar } else { line.room <= bar }
  }

  spec spare = outlook.most_room() - unplaced
  claim spare >= 0
  claim every line in outlook.occupied { line.room - joiners(answer, line.blanks) <= spare }
  claim every line in outlook.vacant { waste(answer, line, bar) <= spare }

  waste_adds_up(answer, outlook.vacant, bar)
  room_above_the_bar(outlook.vacant, outlook.lines_wanted, bar)
  counting.terms_are_within_sum(outlook.vacant, line => waste(answer, line, bar))
}

proof fn waste_adds_up(answer: [Spot], lines: [OpenLine], bar: Int) {
  claim lines.sum(line => waste(answer, line, bar))
    == lines.sum(line => max(line.room - bar, 0))
      + bar * lines_joined(answer, lines)
      - all_joiners(answer, lines)

  if lines.size > 0 { waste_adds_up(answer, lines[..lines.size - 1], bar) }
}

proof fn room_above_the_bar(lines: [OpenLine], wanted: Int, bar: Int) {
  require 0 <= wanted <= lines.size
  require every i, line in lines {
    if i < wanted { line.room >= bar } else { line.room <= bar }
  }

  claim lines.sum(line => max(line.room - bar, 0)) + bar * wanted
    == lines[..wanted].sum(line => line.room)

  if lines.size > 0 {
    room_above_the_bar(lines[..lines.size - 1], min(wanted, lines.size - 1), bar)
  }
}
