import ./helpers { arranged, boat, small_lake }

test "the map shows the ground, the listeners and the boats, beside each boat's delays" {
  round = arranged(small_lake(), [boat("b2", 0), boat("e3", 5)])
  expect draw(round).join("\n") == """
        a b c d e f g
     1  # # # # # # #   Singer  At   Beat   Delay to  1  2
     2  1 A . . . . #   Ada     b2      0             1  6
     3  # . . , B . 2   Ben     e3      5             5  2
     4  # # # # # # #   Cleo    ashore
    """
}
