// A hint's words are checked by hand, and then against counts that use none of deduction.stet's
// code.
import random
import ./deduction { Step }
import ./book
import ./helpers { any_marks, any_puzzle, at, marked, puzzle_of }
import ./hint
import ./marks { Mark }
import ./sums

fn words_for(lines: [Str], children: Str = "", nobody: Str = "") -> Text {
  (given, known) = (puzzle_of(lines), marked(children, nobody: nobody))
  found = deduction.next_step(given, known) catch conflict {
    return for_conflict(given, conflict, :supposed)
  }

  for_move(given, known, :step(found else panic("there's no step")))
}

// Ada sees two of the five.
const crowded = ["S o o o", ". o . .", ". . o .", ". . . ."]

// Ada sees three of the four.
const one_hidden = ["S o o .", ". o . .", ". . . o", ". . . ."]

test "steps about the rows with no number give their share of the total" {
  expect words_for(["S o o 2", ". . .", "o . . 1"], children: "A2 A3 C1", nobody: "C2 C3")
    == "The numbered rows hold all 3 children. So B1, B2 and B3 are empty."
  expect words_for(["S o . 1", "o o .", ". . ."], children: "B1 B2")
    == "The rows with no number hold 2 of the 3 children, and are full. So the ringed spots are empty."
}

test "steps about a seeker give what they see, and not the total" {
  expect words_for(one_hidden, nobody: "B1 B3 B4 C1 C2 D1 D2 D3")
    == "Ada sees 3, and only that many sight lines could hold anyone. Each counts once, so every one of them is needed. So a child stands at C4."
  expect words_for(["S o .", ". . o", ". o ."], children: "A2")
    == "Ada sees all 3, so no two children share a sight line. So A3 is empty."
  expect words_for(["S o o o", ". o . .", ". . o .", ". . . o"], nobody: "B1 B3 B4 C1 C2 C4 D1 D2")
    == "Ada sees only 2, so all 6 must fit on 2 sight lines. Using up a line on a ringed spot would leave too little room for the rest. So D3 is empty."
  expect words_for(
    ["S o o o", ". o . .", ". . o .", ". . . o"],
    children: "A2",
    nobody: "B3 B4 C2 C4 D2 D3",
  )
    == "Ada sees only 2, so all 6 must fit on 2 sight lines. Even with the roomiest lines, there's only just space. So children stand at A3 and A4."
}

test "a line along a row with no number is shortened by what the numbered rows leave" {
  expect words_for(["S . o .", "o o . . 2", "o . o . 2", "o . . o 2"]).starts_with(
    "Ada sees only 3, so all 7 must fit on 3 sight lines, with just 1 in the rows with no number."
  )
}

test "each way for a seeker's count to go wrong has its own words" {
  expect words_for(crowded, children: "A2 B1 B2") == "Ada would see more than 2"
  expect words_for(one_hidden, children: "A2 A3 A4") == "too many would be hidden for Ada to see 3"
  expect words_for(one_hidden, nobody: "B1 B3 B4 C1 C2 C4 D1 D2 D3")
    == "Ada would have too few sight lines left to see 3"
  expect words_for(crowded, children: "B3") == "there’d be too little cover for Ada to see only 2"
}

test "so does each way for a row's" {
  lines = ["S o .", "o o . 2", ". . o"]
  expect words_for(lines, children: "B1 B2 B3") == "row B would have too many children"
  expect words_for(lines, nobody: "B1 B2") == "row B would have too few spots left"
  expect words_for(lines, children: "A2 A3 C1")
    == "the rows with no number would have too many children"
  expect words_for(lines, nobody: "A2 A3 C1 C2")
    == "the rows with no number would have too few spots left"
}

test "a supposition that goes wrong at once doesn't speak of blue marks" {
  conflict = Conflict { clue: :seeker(0), fault: :too_little_cover }
  told = Refutation { spot: at("B3"), supposed: :child, chain: [], conflict }
  expect for_move(puzzle_of(crowded), Marks(), :refutation(told))
    == "Suppose a child stood at B3. Then there’d be too little cover for Ada to see only 2. So B3 is empty."
}

const letters = ["A", "B", "C", "D", "E", "F", "G"]
const seeker_names = ["Ada", "Bo", "Cleo", "Dev", "Esme"]

// The rows that a clue is about, and what the marks have put there.
data RowFacts { holds: Int, placed: Int, blanks: Int }

fn row_facts(given: Puzzle, known: Marks, row: Int?) -> RowFacts {
  spots = given.plain.spots.filter(spot => match row {
    some(numbered) => spot.row == numbered
    none => given.row_counts[spot.row] is none
  })

  RowFacts {
    holds: spots.count(spot => given.peek(spot)),
    placed: known.count(spots, :child),
    blanks: known.count(spots, :blank),
  }
}

data SeekerFacts {
  name: Text,
  sees: Int,
  // How many lines have a child, and how many have a child or a blank spot.
  occupied: Int,
  usable: Int,
  hidden: Int,
  // The most children who could stand on `sees` lines, among which are all the occupied ones.
  capacity: Int,
  // The words for the seeker's own row, if it's what limits one of their lines.
  row_limit: Text,
}

fn seeker_facts(given: Puzzle, known: Marks, index: Int) -> SeekerFacts {
  eye = given.plain.seekers[index].spot
  var lines = Map<(Int, Int), List<Spot>>()
  for spot in given.plain.spots {
    (across, down) = (spot.column - eye.column, spot.row - eye.row)
    lines.get_or_insert((across / across.gcd(down), down / across.gcd(down)), []).push(spot)
  }

  is_numbered = given.row_counts[eye.row] is not none
  own_row = row_facts(given, known, if is_numbered { some(Int(eye.row)) } else { none })
  where_that_is = if is_numbered { "row {letters[eye.row]}" } else { "the rows with no number" }
  var occupied = List<Int>(), vacant = List<Int>(), row_limit = ""
  for (_, down), line in lines {
    (placed, blanks) = (known.count(line, :child), known.count(line, :blank))
    room = if down == 0 { min(blanks, max(own_row.holds - own_row.placed, 0)) } else { blanks }
    if room < blanks { row_limit = ", with just {own_row.holds} in {where_that_is}" }
    if placed > 0 { occupied.push(placed + room) } else if blanks > 0 { vacant.push(room) }
  }

  sees = lines.count((_, line) => line.any(spot => given.peek(spot)))
  roomiest_first = occupied + vacant.sorted().reversed()
  SeekerFacts {
    name: seeker_names[index],
    sees,
    occupied: occupied.size,
    usable: roomiest_first.size,
    hidden: known.count(given.plain.spots, :child) - occupied.size,
    capacity: roomiest_first[..min(sees, roomiest_first.size)].sum(),
    row_limit,
  }
}

// Each thing that a step may say about this clue, and whether it's true of these marks.
fn reasons_about(given: Puzzle, known: Marks, clue: Clue, mark: Mark) -> List<(Text, Bool)> {
  total = given.total
  match clue {
    :row(row) => {
      RowFacts { holds, placed, blanks } = row_facts(given, known, row)
      title = "Row {letters[row]}"
      [
        ("{title} holds nobody.", mark == :nobody and holds == 0),
        ("{title} already has its {holds}.", mark == :nobody and placed == holds),
        (
          "{title} holds {holds}, and has no spot to spare.",
          mark == :child and placed + blanks == holds,
        ),
      ]
    }
    :other_rows => {
      RowFacts { holds, placed, blanks } = row_facts(given, known, none)
      share = "The rows with no number hold {holds} of the {total} children"
      [
        ("The numbered rows hold all {total} children.", mark == :nobody and holds == 0),
        ("{share}, and are full.", mark == :nobody and placed == holds),
        ("{share}, and have no spot to spare.", mark == :child and placed + blanks == holds),
      ]
    }
    :seeker(index) => seeker_reasons(seeker_facts(given, known, index), total, mark)
  }
}

fn seeker_reasons(facts: SeekerFacts, total: Int, mark: Mark) -> List<(Text, Bool)> {
  (name, sees) = (facts.name, facts.sees)
  lines = if sees == 1 { "1 sight line" } else { "{sees} sight lines" }
  crowding = "{name} sees only {sees}, so all {total} must fit on {lines}{facts.row_limit}."
  [
    (
      "{name} sees {sees}, and that many sight lines are occupied. A child on another line would be one too many.",
      mark == :nobody and facts.occupied == sees,
    ),
    (
      "{name} sees all {sees}, so no two children share a sight line.",
      mark == :nobody and sees == total,
    ),
    (
      "{name} sees all but {total - sees}, and that many are hidden already. Nobody else can join an occupied sight line.",
      mark == :nobody and facts.hidden == total - sees,
    ),
    (
      "{name} sees {sees}, and only that many sight lines could hold anyone. Each counts once, so every one of them is needed.",
      mark == :child and facts.usable == sees,
    ),
    (
      "{crowding} Even with the roomiest lines, there's only just space.",
      mark == :child and facts.capacity == total and sees < total,
    ),
    (
      "{crowding} Using up a line on a ringed spot would leave too little room for the rest.",
      mark == :nobody and sees < total,
    ),
  ]
}

// The same, for what may be said to have gone wrong.
fn troubles_with(given: Puzzle, known: Marks, clue: Clue) -> List<(Text, Bool)> {
  if clue is :seeker(index) {
    facts = seeker_facts(given, known, index)
    (name, sees) = (facts.name, facts.sees)
    return [
      ("{name} would see more than {sees}", facts.occupied > sees),
      ("{name} would have too few sight lines left to see {sees}", facts.usable < sees),
      ("too many would be hidden for {name} to see {sees}", given.total - facts.hidden < sees),
      ("there’d be too little cover for {name} to see only {sees}", facts.capacity < given.total),
    ]
  }

  (rows, facts) = match clue {
    :row(row) => ("row {letters[row]}", row_facts(given, known, row))
    else => ("the rows with no number", row_facts(given, known, none))
  }

  [
    ("{rows} would have too many children", facts.placed > facts.holds),
    ("{rows} would have too few spots left", facts.placed + facts.blanks < facts.holds),
  ]
}

fn expect_true_step(given: Puzzle, known: Marks, step: Step) {
  (reason, _) = for_move(given, known, :step(step)).cut_text(" So ")
  expect reasons_about(given, known, step.clue, step.rule.mark).has((reason, true))

  // With a child on a ringed spot, the lines that are left really couldn't hold everyone.
  if reason.contains("too little room") and step.clue is :seeker(index) {
    for spot in step.spots {
      expect seeker_facts(given, known.painted([spot], :child), index).capacity < given.total
    }
  }
}

test "whatever the puzzle and the marks, each step and conflict is put in true words" (seed: u32) {
  var rng = random.new(seed)
  for width in 3..=7 {
    given = any_puzzle(width, 2 * width, edit rng)
    var known = any_marks(given, rng.below(given.plain.spots.size), 0.05, edit rng)
    while rng.choice(known.blanks(given.plain.spots)) is some(guess) {
      found = deduction.next_step(given, known) catch conflict {
        expect troubles_with(given, known, conflict.clue)
          .has((for_conflict(given, conflict, :supposed), true))
        break
      }

      if found is some(step) {
        expect_true_step(given, known, step)
        known.set_all(step.spots, step.rule.mark)
      } else {
        known.set(guess, if given.peek(guess) != rng.chance(0.1) { :child } else { :nobody })
      }
    }
  }
}

fn title_for(clue: Clue) -> Text {
  match clue {
    :row(row) => "row {letters[row]}"
    :other_rows => "the total"
    :seeker(index) => "{seeker_names[index]}’s count"
  }
}

// Plays out what a hint supposes, and expects its words and its blue marks to tell the same story.
fn expect_true_story(given: Puzzle, known: Marks, told: Refutation) {
  shown = hint.about(given, known) else panic("there's no hint")
  place = "{letters[told.spot.row]}{told.spot.column + 1}"
  (opening, ending) = if told.supposed == :child {
    ("Suppose a child stood at {place}.", "So {place} is empty.")
  } else {
    ("Suppose nobody stood at {place}.", "So a child stands at {place}.")
  }

  var trial = known.painted([told.spot], told.supposed), clues = Set<Text>()
  for step in told.chain {
    expect deduction.next_step(given, trial) == step
    trial.set_all(step.spots, step.rule.mark)
    clues.add(title_for(step.clue))
  }

  for spot in given.plain.spots {
    expect shown.imagined.at(spot) == if known.at(spot) == :blank { trial.at(spot) } else { :blank }
  }

  link = if clues.is_empty() {
    "Then"
  } else {
    "The marks in blue would follow from {names.listed(clues.keys())}, and then"
  }

  expect troubles_with(given, trial, told.conflict.clue)
    .any(((trouble, is_true)) => is_true and shown.words == "{opening} {link} {trouble}. {ending}")
}

test "a hint that supposes something tells a true story" (seed: u32) {
  set_time_limit(2m)
  var rng = random.new(seed)
  for given in [
    book.levels[rng.between(12, 17)].puzzle(),
    any_puzzle(4, 8, edit rng),
    any_puzzle(5, 10, edit rng),
  ] {
    var known = any_marks(given, rng.below(3), 0.0, edit rng)
    while solver.next_move(given, known, given.plain.spots.size) is some(move) {
      match move {
        :step(step) => expect_true_step(given, known, step)
        :refutation(told) => expect_true_story(given, known, told)
      }

      known.set_all(move.spots(), move.mark())
    }
  }
}

test "whatever the puzzle and the marks, each seeker's sums are true" (seed: u32) {
  var rng = random.new(seed)
  for width in 2..=7 {
    given = any_puzzle(width, 2 * width, edit rng)
    known = any_marks(given, rng.between(0, given.plain.spots.size), 0.3 * rng.float(), edit rng)
    placed = known.count(given.plain.spots, :child)
    for index in 0..given.sightings.size {
      facts = seeker_facts(given, known, index)
      room = if facts.occupied > facts.sees { "" } else { " room for {facts.capacity - placed}," }
      expect sums.of(given, known, index).in_words()
        == "{facts.hidden} of {given.total - facts.sees} hidden,{room} {max(given.total - placed, 0)} to place"
    }
  }
}

fn first_trouble(given: Puzzle, known: Marks) -> Text? {
  deduction.first_broken(given, known).map(conflict => for_conflict(given, conflict, :actual))
}

test "the first broken clue is a numbered row, then the other rows, then a seeker" {
  given = puzzle_of(["S o . 1", "o o . 2", ". . o"])
  expect first_trouble(given, marked("A2 A3 B1 B2 B3 C1 C2")) == "row A has too many children"
  expect first_trouble(given, marked("C1 C2", nobody: "B1 B2")) == "row B has too few spots left"
  expect first_trouble(given, marked("A2 B1 B2 C1 C2"))
    == "the rows with no number have too many children"
  expect first_trouble(given, marked("A2 B1 B2 C2")) == "Ada sees more than 3"
  expect first_trouble(given, marked("A2 B1 B2")) is none
}

// Every test that hints use, in the order that a trial names them, and whether these marks fail it.
fn trial_troubles(given: Puzzle, known: Marks) -> List<(Text, Bool)> {
  var bands = List<(Text, RowFacts)>(), troubles = List<(Text, Bool)>()
  for row, count in given.row_counts {
    if count is not none {
      bands.push(("row {letters[row]} has", row_facts(given, known, row)))
    }
  }

  bands.push(("the rows with no number have", row_facts(given, known, none)))
  for (rows, facts) in bands {
    troubles.push(("{rows} too many children", facts.placed > facts.holds))
    troubles.push(("{rows} too few spots left", facts.placed + facts.blanks < facts.holds))
  }

  for index in 0..given.sightings.size {
    facts = seeker_facts(given, known, index)
    (name, sees) = (facts.name, facts.sees)
    troubles.append([
      ("{name} sees more than {sees}", facts.occupied > sees),
      ("{name} has too few sight lines left to see {sees}", facts.usable < sees),
      ("too many are hidden for {name} to see {sees}", given.total - facts.hidden < sees),
      ("there’s too little cover for {name} to see only {sees}", facts.capacity < given.total),
    ])
  }

  troubles
}

test "whatever the puzzle and the marks, the first clue to fail a test is named" (seed: u32) {
  var rng = random.new(seed)
  for width in 2..=7 {
    given = any_puzzle(width, 2 * width, edit rng)
    var known = Marks()
    for spot in rng.sample(given.plain.spots, given.plain.spots.size) {
      known.set(spot, if given.peek(spot) != rng.chance(0.1) { :child } else { :nobody })
      expect first_trouble(given, known)
        == trial_troubles(given, known).first_where(trouble => trouble.1)?.0
    }
  }
}
