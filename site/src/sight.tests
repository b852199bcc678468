fn at(column: Coordinate, row: Coordinate) -> Spot { Spot { column, row } }

test "a child is hidden behind another on a row, a diagonal or a knight's move" {
  expect is_hidden(at(0, 0), at(5, 0), [at(2, 0)])
  expect is_hidden(at(6, 6), at(1, 1), [at(4, 4)])
  expect is_hidden(at(0, 0), at(6, 3), [at(4, 2)])
}

test "nearly in line is no cover" {
  expect not is_hidden(at(0, 0), at(6, 5), [at(5, 4), at(1, 1), at(5, 5)])
}

test "a child further off, or behind the seeker's back, is no cover" {
  expect not is_hidden(at(3, 3), at(4, 3), [at(5, 3), at(2, 3), at(4, 3)])
}

test "a queue of three counts once, and the opposite direction counts again" {
  children = [at(6, 3), at(4, 3), at(5, 3), at(0, 3)]
  expect seen_from(at(3, 3), children) == [at(4, 3), at(0, 3)]
}

test "a line lists its spots from the nearest to the furthest" {
  spots = [at(0, 0), at(2, 1), at(4, 2), at(5, 2)]
  expect lines_from(at(6, 3), spots) == [[at(4, 2), at(2, 1), at(0, 0)], [at(5, 2)]]
}

// This finds the lines another way, by putting each direction in its lowest terms.
test "there are as many lines, and as many seen, as directions" (eye: Spot, drawn: List<Spot>) {
  var children = List<Spot>(), directions = Set<(Int, Int)>()
  for spot in drawn {
    if spot == eye or children.has(spot) { continue }
    children.push(spot)
    (across, down) = (spot.column - eye.column, spot.row - eye.row)
    directions.add((across / across.gcd(down), down / across.gcd(down)))
  }

  lines = lines_from(eye, children)
  expect seen_from(eye, children).size == directions.size
  expect lines.size == directions.size
  expect children.all(child => lines.count(line => line.has(child)) == 1)
}
