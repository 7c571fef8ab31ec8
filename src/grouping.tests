import ./cast
import ./helpers { arranged, boat }
import ./lakes
import ./round { Boat }

// The initials of the voices that are left out to mend a lake's last singer. Lakes count from 1.
fn left_out(number: Int, boats: [Boat]) -> Text {
  round = arranged(lakes.all[number - 1], boats)
  choose_aim(round, round.boats.size - 1).left_out.map(singer => cast.letter(singer)).join("")
}

test "nobody is left out while the others agree, even if they leave no room" {
  expect left_out(4, []) == ""
  expect left_out(4, [boat("c2", 0)]) == ""
  expect left_out(4, [boat("c2", 0), boat("f2", 0)]) == ""
}

test "two voices on the same phrase disagree" {
  expect left_out(3, [boat("d2", 0), boat("c3", 10)]) == "B"
}

test "a larger group comes before one that the voice already fits" {
  expect left_out(5, [boat("h6", 3), boat("h7", 8), boat("i2", 8), boat("c2", 5)]) == "C"
}

test "a tie goes to the group that the voice already fits" {
  others: List<Boat> = [boat("f8", 9), boat("h7", 12), boat("f6", 3)]
  expect left_out(7, others + [boat("e2", 10)]) == "A"

  // It isn't enough to fit there on another beat.
  expect left_out(7, others + [boat("e2", 11)]) == left_out(7, others)
  expect left_out(7, others) != "A"
}

test "any other tie goes to the group that's first in alphabetical order" {
  expect left_out(5, [boat("k6", 6), boat("h5", 1), boat("k5", 10)]) == "C"
  expect left_out(5, [boat("i7", 1), boat("f6", 5), boat("f5", 9)]) == "B"
}

test "voices that agree are no group if the singer can't join them anywhere" {
  expect left_out(5, [boat("i5", 6), boat("e3", 3), boat("b3", 3), boat("b5", 9)]) == "BC"
}

test "nor are they if the only mooring is taken by a boat that would be left out" {
  expect left_out(7, [boat("k4", 9), boat("f5", 5), boat("m4", 9), boat("h4", 13)]) == "AC"
}

test "nobody is left out if the singer could join none of the others" {
  expect left_out(4, [boat("c3", 2), boat("f3", 4), boat("f2", 2)]) == ""
}
