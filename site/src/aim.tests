import ./helpers { spots }
import ./plain

test "a drag between two dots of any sight line reaches no spot off it, at any speed" {
  set_time_limit(2m)
  field = Plain.of(7, [each(plain.grid(7))]) else panic("one seeker is never in the way")
  for line in field.seekers[0].lines {
    for first in 0..line.size {
      for last in first + 1..line.size {
        (from, to) = (place_of(line[first]), place_of(line[last]))
        for legs in [1, 2, 7, 29] {
          path = List.filled_by(legs + 1, it => from + (to - from) * (F64(it) / F64(legs)))
          expect Set.of(spots_along(field, path)) == Set.of(line[first..=last])
          expect spots_along(field, path.reversed()) == spots_along(field, path)
        }
      }
    }
  }
}

test "a drag that's reported twice at one place reaches what's there" {
  field = Plain.of(4, spots("A1")) else panic("one seeker is never in the way")
  expect spots_along(field, [brush.point(160.0, 160.0); 2]) == spots("B2")
}
