import ./helpers { marked, puzzle_of }

fn words_for(lines: [Str], children: Str = "", nobody: Str = "") -> Text {
  of(puzzle_of(lines), marked(children, nobody: nobody), 0).in_words()
}

// Ada sees two of the four, and row A holds one.
const narrow_row = ["S . o . 1", ". o . .", ". . o .", ". . . o"]

test "a line along a row takes what the row has left, and nobody once it's overfull" {
  expect words_for(narrow_row, nobody: "B1 C1 D1") == "0 of 2 hidden, room for 4, 4 to place"
  expect words_for(narrow_row, children: "A2") == "0 of 2 hidden, room for 3, 3 to place"
  expect words_for(narrow_row, children: "A2 A3") == "1 of 2 hidden, room for 3, 2 to place"
}

test "with too few lines left, the room is that of the ones that are" {
  expect words_for(narrow_row, nobody: "A2 A3 A4 B1 B3 B4 C1 C2 C4 D1 D2 D3")
    == "0 of 2 hidden, room for 3, 4 to place"
}

test "with too many children, there are none to place" {
  expect words_for(narrow_row, children: "B1 C1 D1 B2 C3")
    == "3 of 2 hidden, room for 1, 0 to place"
}
