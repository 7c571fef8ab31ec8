// Sittings in which the player moors boats, and is shown what's heard.
import server/scenarios
import ../play { last_answer }

with scenarios

test "a move is answered with the map and what's heard" {
  expect last_answer("moor a c2 6") == """
        a b c d e f g
     1  # # # # # # #   Singer  At   Beat   Delay to  1
     2  # # A . . # #   Ada     c2      6             3
     3  1 . . . . . #   Ben     ashore
     4  # # . . . # #
     5  # # # # # # #

    Beat        0  1  2  3 |  4  5  6  7
    1 Miller    .  A  .  . |  .  .  .  .
    """
}
