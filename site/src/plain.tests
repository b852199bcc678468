import ./helpers { at, spots }

test "a corner of a plain of three has five sight lines" {
  ground = Plain.of(3, spots("A1")) else panic("refused")
  expect ground.spots.size == 8
  expect ground.seekers[0].lines == ["A2 A3", "B1 C1", "B2 C3", "B3", "C2"].map(line => spots(line))
}

test "seekers are numbered in reading order" {
  ground = Plain.of(4, spots("D2 A1")) else panic("refused")
  expect ground.seeker_at(at("A1")) == 0 and ground.seeker_at(at("D2")) == 1
  expect ground.seeker_at(at("B1")) is none
}

test "a seeker may face another, but not with open ground behind either" {
  expect Plain.of(4, spots("A1 A4")) is not none
  expect Plain.of(4, spots("A1 A3")) is none
  expect Plain.of(5, spots("A1 B3")) is none
}

test "seekers must be on the plain, and on different spots" {
  expect Plain.of(4, []) is none
  expect Plain.of(4, spots("A5")) is none
  expect Plain.of(4, spots("A1 A1")) is none
}
