// What the page calls the seekers and the spots.
import ./plain { SeekerIndex }
import ./sight { Spot }

pub table Character | title: Str | color: Literal {
  ada               | "Ada"      | "#d2500f"
  bo                | "Bo"       | "#2467c9"
  cleo              | "Cleo"     | "#8a3fc0"
  dev               | "Dev"      | "#087b86"
  esme              | "Esme"     | "#c42a7c"
}

pub fn seeker(index: SeekerIndex) -> Character { Character.all[index] }

pub fn row(index: Int) -> Text { "{Char(u8('A' + index))}" }

pub fn spot(place: Spot) -> Text { "{row(place.row)}{place.column + 1}" }

// Joins words as in "A1, B2 and C3".
pub fn listed(words: [Text]) -> Text {
  if words.size < 2 { return words.join("") }
  "{words[..words.size - 1].join(", ")} and {words[words.size - 1]}"
}

pub fn spots(places: [Spot]) -> Text { listed(places.map(place => spot(place))) }
