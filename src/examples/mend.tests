// Sittings in which the player asks where a voice could go.
import server/scenarios
import ../play { last_answer, winning }

with scenarios

test "mend shades the moorings that could mend a voice" {
  expect last_answer("next, moor a d2 0, moor b e3 4, mend b").ends_with("""
    5 moorings could mend Ben's voice, if the other boats stay as they are.

        a b c d e f g h i
     1  # # # # # # # # #   Singer  At   Beat   Delay to  1  2
     2  # # # A . . # # #   Ada     d2      0             4  7
     3  1 . . * B . + . #   Ben     e3      4             4  5
     4  # # * . . + . . 2
     5  # # # # . + # # #
     6  # # # # # # # # #

    * works on beat 4, and + on another starting beat.
    At e3, Ben can't fit with Ada.
    """)
}

test "mend says whether a voice can stay where it is, and when nothing can help" {
  expect last_answer("mend a").ends_with("""
    + works, if you find the right starting beat.
    A shaded mooring may leave no room for Ben.
    """)
  expect last_answer("moor a c2 0, moor b d2 3, mend b")
    .ends_with("At d2, Ben already fits with Ada.")
  expect last_answer("moor a c2 0, moor b d2 0, mend b")
    .ends_with("At d2, on another beat, Ben could fit with Ada.")

  // Ada and Ben agree, but leave no room.
  expect last_answer("lake 4, moor a c2 0, moor b f2 0, mend c").ends_with("""
    No mooring can mend Cleo's voice. Another boat has to move or change its beat.
    Type `hint` for a way forward.
    """)

  // Ben and Cleo disagree, and Ada could join neither.
  expect last_answer("lake 4, moor a f3 6, moor b b3 2, moor c h4 4, mend a").ends_with("""
    No mooring can mend Ada's voice. Another boat has to move or change its beat.
    Type `hint` for a way forward.
    """)
}

test "mend leaves out one of two voices that are out of step" {
  expect last_answer("lake 3, moor a d2 0, moor b e2 0, mend c").starts_with("""
    The other voices disagree, so this leaves out Ben.
    14 moorings could put Cleo in harmony with Ada.
    """)
}

test "mend shades against the largest group, and moves no boat" {
  moves = "lake 5, moor a h5 7, moor b c5 3, moor c i6 11, moor d i7 6"
  expect last_answer("{moves}, mend d") == """
    The other voices disagree, so this leaves out Ada.
    3 moorings could put Dev in harmony with Ben and Cleo.

        a b c d e f g h i j k l m
     1  # # # # # # # # # # 1 # #   Singer  At   Beat   Delay to  1  2  3  4
     2  # # . . . # # # . . . # #   Ada     h5      7             7  4  8  5
     3  # . . . . 2 # # . . . . #   Ben     c5      3            12  5  3 10
     4  3 . . . . # # # . . . . #   Cleo    i6     11             7  6 10  5
     5  # . B . . . # A * . . . 4   Dev     i7      6             8  7 11  6
     6  # # + . . . . . C . . # #
     7  # # # . . . . . D . # # #
     8  # # # # # # # # # # # # #

    * works on beat 6, and + on another starting beat.
    At i7, on another beat, Dev could fit with Ben and Cleo.
    A shaded mooring may leave no room for Ada.
    Type `hint` for a way forward.
    """
  expect last_answer("{moves}, mend d, look") == last_answer("{moves}, look")
}

test "mend leaves out one of two voices that are on the same phrase" {
  moves = "lake 3, moor a d2 0, moor b c3 10"
  expect last_answer("{moves}, mend c") == """
    The other voices disagree, so this leaves out Ben.
    13 moorings could put Cleo in harmony with Ada.

        a b c d e f g h i j
     1  # # # # # # # # # #   Singer  At   Beat   Delay to  1  2
     2  # # # A . + . 1 # #   Ada     d2      0             4  5
     3  # . B . + . + . . #   Ben     c3     10             6  3
     4  # + . + . + . + + #   Cleo    ashore
     5  # 2 + . + . + . # #
     6  # # # # + . + # # #
     7  # # # # # # # # # #

    + works, if you find the right starting beat.
    A shaded mooring may leave no room for Ben.
    Type `hint` for a way forward.
    """
}

test "mend prefers a group that the voice fits, and keeps voices that agree" {
  moves = "lake 3, moor a d5 2, moor b i3 8, moor c f3 3"
  expect last_answer("{moves}, mend b") == """
    The other voices disagree, so this leaves out Ada.
    12 moorings could put Ben in harmony with Cleo.

        a b c d e f g h i j
     1  # # # # # # # # # #   Singer  At   Beat   Delay to  1  2
     2  # # # . + . + 1 # #   Ada     d5      2             7  2
     3  # + . + . C . + B #   Ben     i3      8             2  9
     4  # . + . + . + . . #   Cleo    f3      3             3  6
     5  # 2 . A . + . + # #
     6  # # # # . * . # # #
     7  # # # # # # # # # #

    * works on beat 8, and + on another starting beat.
    At i3, Ben already fits with Cleo.
    A shaded mooring may leave no room for Ada.
    Type `hint` for a way forward.
    """

  expect last_answer("{moves}, mend a") == """
    4 moorings could mend Ada's voice, if the other boats stay as they are.

        a b c d e f g h i j
     1  # # # # # # # # # #   Singer  At   Beat   Delay to  1  2
     2  # # # . . . . 1 # #   Ada     d5      2             7  2
     3  # . . + . C . . B #   Ben     i3      8             2  9
     4  # . . . + . . . . #   Cleo    f3      3             3  6
     5  # 2 . A . + . . # #
     6  # # # # . + . # # #
     7  # # # # # # # # # #

    * works on beat 2, and + on another starting beat.
    At d5, Ada can't fit with Ben and Cleo.
    """
}

test "mend leaves out as many voices as it has to" {
  moves = "lake 5, moor a k6 0, moor b c2 7, moor c i2 4, moor d d7 3"
  expect last_answer("{moves}, mend a") == """
    The other voices disagree, so this leaves out Ben and Cleo.
    3 moorings could put Ada in harmony with Dev.

        a b c d e f g h i j k l m
     1  # # # # # # # # # # 1 # #   Singer  At   Beat   Delay to  1  2  3  4
     2  # # B . . # # # C . * # #   Ada     k6      0             5  8 12  3
     3  # . . . . 2 # # . . . . #   Ben     c2      7             9  4  4 13
     4  3 . . . . # # # . . . . #   Cleo    i2      4             3  4 10  7
     5  # . . + . . # . . . . . 4   Dev     d7      3            13  6  6 11
     6  # # . + . . . . . . A # #
     7  # # # D . . . . . . # # #
     8  # # # # # # # # # # # # #

    * works on beat 0, and + on another starting beat.
    At k6, Ada can't fit with Dev.
    A shaded mooring may leave no room for Ben and Cleo.
    Type `hint` for a way forward.
    """
}

test "mend chooses a group for each voice on the largest lake" {
  moves = "lake 8, moor a e2 0, moor b g9 0, moor c j6 9, moor d m5 4, moor e m8 0"
  expect last_answer("{moves}, mend e") == """
    The other voices disagree, so this leaves out Ada.
    3 moorings could put Eli in harmony with Ben, Cleo and Dev.

        a b c d e f g h i j k l m n o
     1  # # # # # # 1 # # # # # # # #   Singer  At   Beat   Delay to  1  2  3  4  5
     2  # # # 2 A . . . . , , # # # #   Ada     e2      0             3  1  3 13 14
     3  # # . . . . . . . . . , , # #   Ben     g9      0             8 10  6 12  5
     4  # . . . . 3 . . . . . . . . #   Cleo    j6      9             8 10  6  6  5
     5  # . . . # # # . . . , . D . 4   Dev     m5      4            10 12  8  2  7
     6  # , . . . # * . . C , , . . #   Eli     m8      0            13 15 11  5  4
     7  # , , . . . . . . . . . . . #
     8  # # . . . . . # # . . . E # #
     9  # # # # . . B # # * . # # # #
    10  # # # # # # # # # # 5 # # # #

    * works on beat 0, and + on another starting beat.
    At m8, on another beat, Eli could fit with Ben, Cleo and Dev.
    A shaded mooring may leave no room for Ada.
    Type `hint` for a way forward.
    """

  expect last_answer("{moves}, mend a") == """
    The other voices disagree, so this leaves out Eli.
    2 moorings could put Ada in harmony with Ben, Cleo and Dev.

        a b c d e f g h i j k l m n o
     1  # # # # # # 1 # # # # # # # #   Singer  At   Beat   Delay to  1  2  3  4  5
     2  # # # 2 A . . . . , , # # # #   Ada     e2      0             3  1  3 13 14
     3  # # . . . . . . . . . , , # #   Ben     g9      0             8 10  6 12  5
     4  # . . . . 3 . . . . . . . . #   Cleo    j6      9             8 10  6  6  5
     5  # . . . # # # . . . , . D . 4   Dev     m5      4            10 12  8  2  7
     6  # , . . . # * . . C , , . . #   Eli     m8      0            13 15 11  5  4
     7  # , , . . . . . . . . . . . #
     8  # # . . . . . # # . . . E # #
     9  # # # # . . B # # * . # # # #
    10  # # # # # # # # # # 5 # # # #

    * works on beat 0, and + on another starting beat.
    At e2, Ada can't fit with Ben, Cleo and Dev.
    A shaded mooring may leave no room for Eli.
    Type `hint` for a way forward.
    """
}

test "a voice that mend leaves out still counts toward winning" {
  moves = "{winning(5)}, beat a 1"
  advice = last_answer("{moves}, mend d")
  expect advice.contains("leaves out Ada.")
  expect advice.ends_with("""
    At g7, Dev already fits with Ben and Cleo.
    A shaded mooring may leave no room for Ada.
    Type `hint` for a way forward.
    """)
  expect not last_answer("{moves}, mend d, moor d g7").contains("falls into step")
  expect last_answer("{moves}, mend d, beat a 0").contains("falls into step")
}

test "mend names whom a singer can't fit with, where a hint keeps others" {
  moves = "lake 3, moor a c3 6, moor b h5 9, moor c g5 9, hint, hint"
  expect last_answer(moves).lines().has("Ada should stay at c3, on another beat.")
  expect last_answer("{moves}, mend a").lines().has("At c3, Ada can't fit with Ben.")
}

test "mend names the voices that it judges against, even if none is left out" {
  moves = "lake 2, moor a d2 0, moor b e3 4, hint, mend b"
  expect last_answer(moves).ends_with("\nAt e3, Ben can't fit with Ada.")
  expect last_answer("{moves}, moor b d3 0, mend b")
    .ends_with("\nAt d3, on another beat, Ben could fit with Ada.")
  expect last_answer("{moves}, moor b d3 0, mend b, beat b 4, mend b")
    .ends_with("\nAt d3, Ben already fits with Ada.")
}

test "mend warns that a mooring may leave no room for those who are ashore" {
  (key, warning) =
    ("+ works, if you find the right starting beat.", "A shaded mooring may leave no room for")
  expect last_answer("lake 8, mend a").ends_with("\n{key}\n{warning} Ben, Cleo, Dev and Eli.")
  expect last_answer("lake 8, mend a, moor a h3 0, mend a")
    .ends_with("\nAda already fits at h3.\n{warning} Ben, Cleo, Dev and Eli.")
  expect last_answer("lake 8, mend a, moor a h3 0, mend a, mend b")
    .ends_with("\n{key}\n{warning} Cleo, Dev and Eli.")
}

test "mend's warning names just those who are ashore or left out" {
  four = "lake 8, moor a g6 0, moor b g9 0, moor c j6 9, moor d m5 4, mend e"
  five = "{four}, moor e m8 1, mend e"
  expect last_answer(four).ends_with("\n+ works, if you find the right starting beat.")
  expect last_answer(five)
    .ends_with("\nAt m8, on another beat, Eli could fit with Ada, Ben, Cleo and Dev.")
  expect last_answer("{five}, lift a, mend d").ends_with("""
    At m5, Dev already fits with Ben and Cleo.
    A shaded mooring may leave no room for Ada and Eli.
    Type `hint` for a way forward.
    """)
}

test "mend points to hint when two pairs each fit, but not with the other" {
  moves = "lake 5, moor a c5 4, moor b c6 0, moor c g6 10, moor d g7 0, mend a"
  expect last_answer(moves).ends_with("""
    * works on beat 4, and + on another starting beat.
    At c5, Ada already fits with Ben.
    A shaded mooring may leave no room for Cleo and Dev.
    Type `hint` for a way forward.
    """)
  expect last_answer("{moves}, mend c").ends_with("""
    * works on beat 10, and + on another starting beat.
    At g6, Cleo already fits with Dev.
    A shaded mooring may leave no room for Ada and Ben.
    Type `hint` for a way forward.
    """)
}

test "mend points to hint for a singer who's ashore, if it leaves a voice out" {
  expect last_answer("lake 7, moor c d2 5, moor d k4 1, mend a").ends_with("""
    + works, if you find the right starting beat.
    A shaded mooring may leave no room for Ben and Dev.
    Type `hint` for a way forward.
    """)
}
