// Sittings in which the player takes changes back. What that does to a hint is in hint.tests.
import server/scenarios
import ../game { Objection }
import ../helpers { boat }
import ../hints { Hints }
import ../play { game_after, last_answer, last_answers }

with scenarios

const nothing_to_undo = "There's nothing to undo on this lake."

test "undo is answered with the map and what's heard, until there's nothing left" {
  moves = "lake 2, moor a d2 0, moor b e3 4, beat b 2"
  expect last_answers(moves + ", undo".repeat(4), 4) == """
        a b c d e f g h i
     1  # # # # # # # # #   Singer  At   Beat   Delay to  1  2
     2  # # # A . . # # #   Ada     d2      0             4  7
     3  1 . . . B . . . #   Ben     e3      4             4  5
     4  # # . . . . . . 2
     5  # # # # . . # # #
     6  # # # # # # # # #

    Beat        0  1  2 |  3  4  5
    1 Miller    .  .  B |  .  A  .
    2 Angler    .  A  . |  B  .  .

    Miller: against A, B is 1 late.
    Angler: against A, B is 1 early.

        a b c d e f g h i
     1  # # # # # # # # #   Singer  At   Beat   Delay to  1  2
     2  # # # A . . # # #   Ada     d2      0             4  7
     3  1 . . . . . . . #   Ben     ashore
     4  # # . . . . . . 2
     5  # # # # . . # # #
     6  # # # # # # # # #

    Beat        0  1  2 |  3  4  5
    1 Miller    .  .  . |  .  A  .
    2 Angler    .  A  . |  .  .  .

        a b c d e f g h i
     1  # # # # # # # # #   Singer  At   Beat   Delay to  1  2
     2  # # # . . . # # #   Ada     ashore
     3  1 . . . . . . . #   Ben     ashore
     4  # # . . . . . . 2
     5  # # # # . . # # #
     6  # # # # # # # # #

    There's nothing to undo on this lake.
    """
}

test "undo takes back one change of any kind" {
  change = each("moor a d2", "moor a d2 1", "moor c f2 6", "beat b 1", "lift a", "clear")
  game = game_after("lake 3, moor a e2 0, moor b c3 10, {change}, undo")
  expect game.round().boats == [boat("e2", 0), boat("c3", 10), none]
}

test "one undo takes back a whole clear" {
  two = "lake 5, moor a h5 7, moor b c5 3"
  three = "{two}, moor c i6 11"
  expect last_answer("{three}, clear, undo") == last_answer(three)
  expect last_answer("{three}, clear, undo, lift b, undo") == last_answer(three)
  expect last_answer("{three}, clear, undo, lift b, undo, undo") == last_answer(two)
}

test "a line that leaves the boats as they were isn't a change" {
  line = each("moor a c2 0", "moor a c2", "beat a 0", "mend b", "hint", "look", "lakes", "lake 1")
  expect game_after("moor a c2 0, {line}, undo").round().boats == [none, none]
  expect game_after("clear, undo") fails Objection.nothing_to_undo
}

test "undo passes over refused lines, and those that changed nothing" {
  first = "clear, undo, moor a c2 0"
  moves = "{first}, moor a d3 5, moor a d3 5, beat a 5, moor a a1 0, lift b, look, mend b"
  expect last_answer("clear, undo") == nothing_to_undo
  expect last_answer("{moves}, undo") == last_answer(first)
  expect last_answer("{moves}, undo, undo") == last_answer("clear")
  expect last_answer("{moves}, undo, undo, undo") == nothing_to_undo
}

test "each lake remembers its own changes through visits to others" {
  away = "lake 3, moor a d2 0, moor b c3 10, lake 4, undo"
  back = "{away}, moor a c2 0, lake 3, undo"
  expect last_answer(away) == nothing_to_undo
  expect last_answer(back) == last_answer("lake 3, moor a d2 0")
  expect last_answer("{back}, lake 4") == last_answer("lake 4, moor a c2 0, look")
  expect last_answer("{back}, lake 4, undo") == last_answer("lake 4, clear")
  expect last_answer("{back}, lake 4, undo, undo") == nothing_to_undo
  expect last_answer("{back}, lake 4, undo, undo, lake 3")
    == last_answer("lake 3, moor a d2 0, look")
}

test "each lake remembers its own latest 100 changes" {
  changes = List.filled_by(101, number => "moor a d2 {number % 6}").join(", ")
  undos = List<Text>.filled(100, "undo").join(", ")
  script = "{changes}, next, {changes}, {undos}, lake 1, {undos}"
  game = game_after(script)
  expect game.puzzles[..2].all(puzzle => puzzle.round.boats == [boat("d2", 0), none])
  expect game_after("{script}, undo") fails Objection.nothing_to_undo
}

test "a change that's taken back is forgotten, and no undo is taken back" {
  first = "lake 2, moor a d2 0"
  moves = "{first}, moor a e3 1, undo, moor b e3 4"
  expect last_answer(moves) == last_answer("{first}, moor b e3 4")
  expect last_answer("{moves}, undo") == last_answer(first)
  expect last_answer("{moves}, undo, undo") == last_answer("lake 2, clear")
  expect last_answer("{moves}, undo, undo, undo") == nothing_to_undo
}

test "a lake stays won when its winning move is taken back, and its hints stay free" {
  game = game_after("hint, moor a c2 0, moor b d2 3, undo, hint")
  expect game.round().boats == [boat("c2", 0), none]
  expect game.puzzles[0].was_won and game.puzzles[0].hints == Hints { step: 1, count: 1 }
}

test "a win that's taken back is no longer announced, but is still listed" {
  moves = "hint, moor a c2 0, moor b d2 3, undo"
  expect last_answer(moves) == last_answer("moor a c2 0")
  expect last_answers("{moves}, hint, lakes", 2) == """
    This lake can be won in 1 move.
    Ada needn't change.
    Begin with Ben.
    Type `hint` again for more.

    > 1 The Millpond    2 singers, 1 listener, won with 1 hint
      2 Two Banks       2 singers, 2 listeners
      3 Evening Water   3 singers, 2 listeners
      4 The Island      3 singers, 3 listeners
      5 The Horseshoe   4 singers, 4 listeners
      6 The Reed Beds   3 singers, 3 listeners
      7 Five Lanterns   4 singers, 5 listeners
      8 The Great Mere  5 singers, 5 listeners
    """
}

test "a win that undo brings back is announced again" {
  win = "lake 2, moor a d2 0, moor b d3 4"
  expect last_answer("{win}, clear, undo") == last_answer(win)
  expect last_answer("{win}, clear, undo, lakes").contains("2 singers, 2 listeners, won\n")
}

test "undo with anything after it takes nothing back" {
  moves = "moor a c2 0, undo a, undo 2"
  expect last_answer(moves) == "Type `undo` to take back the last change on this lake."
  expect last_answer("{moves}, UNDO") == last_answer("clear")
  expect last_answer("{moves}, UNDO, undo") == nothing_to_undo
}
