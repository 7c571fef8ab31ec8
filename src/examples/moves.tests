// Sittings in which the player moors boats, and is shown what's heard.
import server/scenarios
import ../main { printed }
import ../play { last_answer, last_answers }

with scenarios

test "a move is answered with the map and what's heard" {
  expect last_answer("moor a c2 6") == """
        a b c d e f g
     1  # # # # # # #   Singer  At   Beat   Delay to  1
     2  # # A . . # #   Ada     c2      6             3
     3  1 . . . . . #   Ben     ashore
     4  # # . . . # #
     5  # # # # # # #

    Beat        0  1  2  3 |  4  5  6  7
    1 Miller    .  A  .  . |  .  .  .  .
    """
}

test "a move may have a whole name, in any case and spacing, and may leave out its beat" {
  expect printed("  MOOR\tAda  C2 \n\nbeat ADA 5\nmoor ada d3\n")
    == last_answers("moor a c2 0, moor a c2 5, moor a d3 5", 3)
}

test "voices that begin together share a cell, and each listener names them" {
  expect last_answers("lake 3, moor a d2 0, moor b e3 0, moor c f4 0", 2) == """
        a b c d e f g h i j
     1  # # # # # # # # # #   Singer  At   Beat   Delay to  1  2
     2  # # # A . . . 1 # #   Ada     d2      0             4  5
     3  # . . . B . . . . #   Ben     e3      0             4  5
     4  # . . . . . . . . #   Cleo    ashore
     5  # 2 . . . . . . # #
     6  # # # # . . . # # #
     7  # # # # # # # # # #

    Beat        0  1  2  3 |  4  5  6  7 |  8  9 10 11
    1 Miller    .  .  .  . | AB  .  .  . |  .  .  .  .
    2 Angler    .  .  .  . |  . AB  .  . |  .  .  .  .

    Miller: A and B are on the same phrase.
    Angler: A and B are on the same phrase.

        a b c d e f g h i j
     1  # # # # # # # # # #   Singer  At   Beat   Delay to  1  2
     2  # # # A . . . 1 # #   Ada     d2      0             4  5
     3  # . . . B . . . . #   Ben     e3      0             4  5
     4  # . . . . C . . . #   Cleo    f4      0             4  5
     5  # 2 . . . . . . # #
     6  # # # # . . . # # #
     7  # # # # # # # # # #

    Beat        0  1  2  3 |  4  5  6  7 |  8  9 10 11
    1 Miller    .  .  .  . | A&  .  .  . |  .  .  .  .
    2 Angler    .  .  .  . |  . A&  .  . |  .  .  .  .

    Miller: A, B and C are on the same phrase.
    Angler: A, B and C are on the same phrase.
    """
}
