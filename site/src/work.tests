import ./book
import ./helpers { at, marked, spots }

fn supposing(mark: Mark) -> Work {
  Work { firm: marked("B2", nobody: "A2") }.begun().painted(spots("C3"), mark)
}

test "a trial changes neither a firm mark nor its supposition" {
  tried = supposing(:child)
  expect tried.supposition() == at("C3")
  expect tried.painted(spots("A2 B2 C3"), each(Mark.all)) == tried
}

test "its other marks can be changed, and rubbed out" {
  tried = supposing(:child).painted(spots("D3 D4"), :nobody).painted(spots("D4"), :child)
  expect tried.together() == marked("B2 C3 D4", nobody: "A2 D3")
  expect tried.painted(spots("D3 D4"), :blank) == supposing(:child)
}

test "a trial can be kept, dropped or ruled out" {
  tried = supposing(:child).painted(spots("D3"), :nobody)
  expect tried.kept() == Work { firm: marked("B2 C3", nobody: "A2 D3") }
  expect tried.dropped() == Work { firm: marked("B2", nobody: "A2") }
  expect tried.ruled_out() == Work { firm: marked("B2", nobody: "A2 C3") }
  expect supposing(:nobody).ruled_out() == Work { firm: marked("B2 C3", nobody: "A2") }
}

test "a trial that meets every clue only wins once it's kept" {
  (given, tried) = (book.levels[0].puzzle(), supposing(:child).painted(spots("D4"), :child))
  expect not tried.is_won(given) and tried.kept().is_won(given)
}
