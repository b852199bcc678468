import ./helpers
import ./plain

expect spot(Spot { column: 2, row: 1 }) == "B3"

test "each spot's name leads back to it" {
  expect plain.grid(7).all(place => helpers.at(spot(place)) == place)
}
