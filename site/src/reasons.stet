// Puts the solver's moves, and the clues that are broken, into words.
import ./deduction { Clue, Conflict, Rule }
import ./marks { Marks }
import ./names
import ./plain { SeekerIndex }
import ./puzzle { Puzzle }
import ./sight { Spot }
import ./solver { Move, Refutation }

pub const for_no_step = "No one clue settles anything here. Try another mark, or drop the trial."

pub fn for_mistakes(spots: [Spot]) -> Text {
  if spots.size == 1 { return "The mark at {names.spots(spots)} is wrong." }
  "The marks at {names.spots(spots)} are wrong."
}

pub fn for_move(given: Puzzle, known: Marks, move: Move) -> Text {
  reason = match move {
    :refutation(refutation) => for_refutation(given, refutation)
    :step(step) => match step.clue {
      :row(row) => for_row(row, given.row_counts[row] else panic("it has a number"), step.rule)
      :other_rows => for_other_rows(given, step.rule)
      :seeker(index) => for_seeker(given, known, index, step.rule)
    }
  }

  "{reason} So {conclusion(move)}."
}

fn conclusion(move: Move) -> Text {
  spots = move.spots()
  place = if spots.size <= 3 { names.spots(spots) } else { "the ringed spots" }
  match (move.mark(), spots.size) {
    (:child, 1) => "a child stands at {place}"
    (:child, _) => "children stand at {place}"
    (_, 1) => "{place} is empty"
    else => "{place} are empty"
  }
}

fn for_row(row: Int, count: Int, rule: Rule) -> Text {
  title = "Row {names.row(row)}"
  if count == 0 { return "{title} holds nobody." }
  if rule == :rows_full { return "{title} already has its {count}." }
  "{title} holds {count}, and has no spot to spare."
}

fn for_other_rows(given: Puzzle, rule: Rule) -> Text {
  left = deduction.left_for_other_rows(given)
  if left == 0 { return "The numbered rows hold all {given.total} children." }
  share = "The rows with no number hold {left} of the {given.total} children"
  if rule == :rows_full { "{share}, and are full." } else { "{share}, and have no spot to spare." }
}

fn for_seeker(given: Puzzle, known: Marks, index: SeekerIndex, rule: Rule) -> Text {
  (name, sees) = (names.seeker(index).title, given.sightings[index])
  hidden = given.total - sees
  crowding = "{name} sees only {sees}, so all {given.total} must fit on {sees.with_noun("sight line", "sight lines")}{row_limit(given, known, index)}."
  match rule {
    :sees_enough => "{name} sees {sees}, and that many sight lines are occupied. A child on another line would be one too many."
    :none_can_hide if hidden == 0 =>
      "{name} sees all {sees}, so no two children share a sight line."
    :none_can_hide => "{name} sees all but {hidden}, and that many are hidden already. Nobody else can join an occupied sight line."
    :needs_all_lines => "{name} sees {sees}, and only that many sight lines could hold anyone. Each counts once, so every one of them is needed."
    :line_too_short =>
      "{crowding} Using up a line on a ringed spot would leave too little room for the rest."
    :lines_packed => "{crowding} Even with the roomiest lines, there's only just space."
    :rows_full | :rows_need_all => panic("that rule is about rows")
  }
}

// A line can look roomier than it is, and then the hint has to say why it isn't.
fn row_limit(given: Puzzle, known: Marks, index: SeekerIndex) -> Text {
  if not deduction.is_cramped_by_row(given, known, index) { return "" }
  row = given.plain.seekers[index].spot.row
  if given.row_counts[row] is some(count) { return ", with just {count} in row {names.row(row)}" }
  ", with just {deduction.left_for_other_rows(given)} in the rows with no number"
}

fn for_refutation(given: Puzzle, refutation: Refutation) -> Text {
  who = if refutation.supposed == :child { "a child" } else { "nobody" }
  opening = "Suppose {who} stood at {names.spot(refutation.spot)}."
  trouble = for_conflict(given, refutation.conflict, :supposed)
  if refutation.chain.is_empty() { return "{opening} Then {trouble}." }
  var clues = List<Text>()
  for step in refutation.chain {
    if not clues.has(title_of(step.clue)) { clues.push(title_of(step.clue)) }
  }

  "{opening} The marks in blue would follow from {names.listed(clues)}, and then {trouble}."
}

fn title_of(clue: Clue) -> Text {
  match clue {
    :row(row) => "row {names.row(row)}"
    :other_rows => "the total"
    :seeker(index) => "{names.seeker(index).title}’s count"
  }
}

// A trial says what has gone wrong with the player's own marks, and a hint says what would.
pub table Tense | has: Str     | have: Str    | sees: Str   | are: Str   | there_is: Str {
  actual        | "has"        | "have"       | "sees"      | "are"      | "there’s"
  supposed      | "would have" | "would have" | "would see" | "would be" | "there’d be"
}

pub fn for_conflict(given: Puzzle, conflict: Conflict, tense: Tense) -> Text {
  lack = if conflict.fault == :too_many { "too many children" } else { "too few spots left" }
  index = match conflict.clue {
    :row(_) => return "{title_of(conflict.clue)} {tense.has} {lack}"
    :other_rows => return "the rows with no number {tense.have} {lack}"
    :seeker(index) => index
  }

  (name, count) = (names.seeker(index).title, given.sightings[index])
  match conflict.fault {
    :too_many => "{name} {tense.sees} more than {count}"
    :too_few_lines | :too_few_spots => "{name} {tense.has} too few sight lines left to see {count}"
    :too_many_hidden => "too many {tense.are} hidden for {name} to see {count}"
    :too_little_cover => "{tense.there_is} too little cover for {name} to see only {count}"
  }
}
