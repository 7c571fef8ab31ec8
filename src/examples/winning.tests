// Sittings in which the player wins a lake.
import server/scenarios
import ../play { last_answer, last_answers, winning }

with scenarios

test "a win is announced, and marked in the list of lakes" {
  expect not last_answers("moor a c2 0, moor b d2 2", 2).contains("falls into step")
  output = last_answers("moor a c2 0, moor b d2 3, next, lakes", 3)
  expect output.contains("The round falls into step on every shore.")
  expect output.contains("  1 The Millpond    2 singers, 1 listener, won\n")
  expect output.contains("> 2 Two Banks       2 singers, 2 listeners\n")
}

test "a win points to a lake that's still to be won, until there are none" {
  expect last_answer(winning(3)).ends_with("Type `next` to row on.")
  expect last_answer("{winning(1)}, {winning(8)}")
    .ends_with("Type `lake 2` for one that's still waiting for its song.")
  everything = List.filled_by(8, index => winning(index + 1)).join(", ")
  expect last_answer(everything).ends_with("Every lake has had its song. Good night!")
}

test "the columns line up on the largest lake, where numbers have two digits" {
  expect last_answer(winning(8)).ends_with("""
        a b c d e f g h i j k l m n o
     1  # # # # # # 1 # # # # # # # #   Singer  At   Beat   Delay to  1  2  3  4  5
     2  # # # 2 . . . . . , , # # # #   Ada     h4      0             4  6  2  8  9
     3  # # . . . . . . . . . , , # #   Ben     k4      6             7  9  5  5  6
     4  # . . . . 3 . A . . B . . C #   Cleo    n4     12            10 12  8  2  9
     5  # . . . # # # . . . , . . . 4   Dev     m7     13            12 14 10  4  5
     6  # , . . . # . . . . , , . . #   Eli     g8      9             7  9  5 11  6
     7  # , , . . . . . . . . . D . #
     8  # # . . . . E # # . . . . # #
     9  # # # # . . . # # . . # # # #
    10  # # # # # # # # # # 5 # # # #

    Beat        0  1  2 |  3  4  5 |  6  7  8 |  9 10 11 | 12 13 14
    1 Miller    .  E  . |  .  A  . |  .  C  . |  .  D  . |  .  B  .  in harmony
    2 Angler    B  .  . |  E  .  . |  A  .  . |  C  .  . |  D  .  .  in harmony
    3 Shepherd  .  .  A |  .  .  C |  .  .  D |  .  .  B |  .  .  E  in harmony
    4 Hermit    .  .  D |  .  .  E |  .  .  A |  .  .  B |  .  .  C  in harmony
    5 Heron     E  .  . |  D  .  . |  C  .  . |  A  .  . |  B  .  .  in harmony

    The round falls into step on every shore. As Ada begins, they hear:

                                Miller    Angler    Shepherd  Hermit    Heron
      Lamplight on the water    Ada       Ada       Ada       Ada       Ada
      Oars are lying still      Eli       Eli       Eli       Eli       Cleo
      Sing, and let it travel   Ben       Ben       Ben       Dev       Dev
      Over to the mill          Dev       Dev       Dev       Cleo      Eli
      Round and round the hill  Cleo      Cleo      Cleo      Ben       Ben

    Type `lake 1` for one that's still waiting for its song.
    """)
}

test "next rows on from a win to the last lake, and no further" {
  output = last_answers("{winning(7)}, next, next", 3)
  expect output.contains("""
    The round falls into step on every shore. As Ada begins, they hear:

                                Miller    Angler    Shepherd  Hermit    Heron
      Lamplight on the water    Ada       Ada       Ada       Ada       Ada
      Oars are lying still      Cleo      Ben       Dev       Dev       Dev
      Sing, and let it travel   Ben       Cleo      Ben       Ben       Ben
      Over to the mill          Dev       Dev       Cleo      Cleo      Cleo

    Type `next` to row on.

    Lake 8 of 8: The Great Mere
    The tune has 5 phrases of 3 beats, so it repeats every 15.
    """)
  expect output.ends_with("\n\nThis is the last lake. Type `lakes` to see the others.")
}
