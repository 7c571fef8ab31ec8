import ./helpers { arranged, boat, small_lake, spot }

test "a boat can be moored, moved, given another beat and lifted" {
  var round = Round(small_lake())
  round.moor(1, boat("b2", 0))
  expect round.boats == [none, boat("b2", 0), none]
  round.moor(1, boat("c3", 0))
  round.moor(1, boat("c3", 5))
  expect round.boats == [none, boat("c3", 5), none]
  expect round.singer_at(spot("c3")) == 1
  expect round.singer_at(spot("b2")) is none
  round.lift(1)
  expect round.boats == [none, none, none]
}

test "a refused move says why, and changes nothing" {
  var round = arranged(small_lake(), [boat("b2", 0), boat("c2", 1)])
  expect round.moor(1, boat(each("h2", "b5"), 0)) fails :off_the_map
  expect round.moor(1, boat(each("a1", "a2"), 0)) fails :on_land
  expect round.moor(1, boat("d3", 0)) fails :in_reeds
  expect round.moor(1, boat("b2", 0)) fails :taken_by(0)
  expect round.moor(1, boat("d2", 6)) fails :no_such_beat
  expect round.boats == [boat("b2", 0), boat("c2", 1), none]
}
