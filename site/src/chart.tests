import ./helpers { spots }

test "a chart reads back as it was written" (children: List<Spot>, rows: List<Coordinate>) {
  ground = Plain.of(7, spots("A1 C7 G2")) else panic("refused")
  made = Puzzle(Frozen.of(ground), children, rows.map(row => Int(row)))
  expect read(write(made)) == made
}

test "text that isn't a true chart is refused" {
  expect read("S o 1\n. .") is not none
  for text in ["", "S o 2\n. .", "S o\n.", "S x\n. .", ". o\n. .", "S o 1 1\n. ."] {
    expect read(text) is none
  }
}

test "no text makes the reader panic" (text: Text) { _ = read(text) }
