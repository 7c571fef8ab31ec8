import ./helpers { spot }

test "a spot is a column's letter and a row's number" {
  expect Spot.from_name("a1") == Spot { column: 0, row: 0 }
  expect Spot.from_name("c12") == Spot { column: 2, row: 11 }
  expect Spot.from_name(each("", "c", "4", "4c", "c0", "c-1", "c+1", "cc4", "é4")) is none
  expect Spot.from_name("c99999999999999999999") is none
}

test "a spot's name reads back" (any_spot: Spot) {
  expect Spot.from_name(any_spot.name()) == any_spot
}

test "sound takes a beat for each step along a row or a column" {
  expect delay(spot("c4"), spot("h4")) == 5
  expect delay(spot("c4"), spot("c1")) == 3
  expect delay(spot("c4"), spot("a7")) == 5
}

test "a chart gives the ground, and the listeners in the order of their numbers" {
  lake = Lake("Puddle", "", Tune { phrases: 2, phrase_beats: 2 }, "#2##\n#.,1")
  expect lake.listeners == [spot("d2"), spot("b1")]
  expect lake.ground_at(spot("b2")) == :water
  expect lake.ground_at(spot("c2")) == :reeds
  expect lake.ground_at(spot(each("a1", "b1", "d2"))) == :land
  expect lake.ground_at(spot(each("e1", "a3"))) is none
}
