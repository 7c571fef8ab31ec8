// These tests run the real main on a simulated machine.
import server/scenarios { becomes_true, run_command, start_command }
import ./play { last_answer, last_answers, winning }

with scenarios

fn with_game(scene: fn()) { scenarios.run(main, autostart: false, scene) }

fn whole_output(input: [u8]) -> Text {
  var output = ""
  with_game(() => {
    result = run_command("", input: input)
    expect result.exit_code == 0 and result.stderr == ""
    output = result.stdout
  })

  output
}

pub fn welcome() -> Text { whole_output("") }

// What the game prints after its welcome, without the blank line at the end.
pub fn printed(input: [u8]) -> Text {
  output = whole_output(input)
  rest = output.strip_prefix(welcome()) else panic("the welcome is missing")
  copy rest.trim_end()
}

test "a move is answered with the map and what's heard" {
  expect last_answer("moor a c2 6") == """
        a b c d e f g
     1  # # # # # # #   Singer  At   Beat   Delay to  1
     2  # # A . . # #   Ada     c2      6             3
     3  1 . . . . . #   Ben     ashore
     4  # # . . . # #
     5  # # # # # # #

    Beat        0  1  2  3 |  4  5  6  7
    1 Miller    .  A  .  . |  .  .  .  .
    """
}

test "mend shades the moorings that could mend a voice" {
  expect last_answer("next, moor a d2 0, moor b e3 4, mend b").ends_with("""
    5 moorings could mend Ben's voice, if the other boats stay as they are.

        a b c d e f g h i
     1  # # # # # # # # #   Singer  At   Beat   Delay to  1  2
     2  # # # A . . # # #   Ada     d2      0             4  7
     3  1 . . * B . + . #   Ben     e3      4             4  5
     4  # # * . . + . . 2
     5  # # # # . + # # #
     6  # # # # # # # # #

    * works on beat 4, and + on another starting beat.
    At e3, Ben can't fit with Ada.
    """)
}

test "mend says whether a voice can stay where it is, and when nothing can help" {
  expect last_answer("mend a").ends_with("""
    + works, if you find the right starting beat.
    A shaded mooring may leave no room for Ben.
    """)
  expect last_answer("moor a c2 0, moor b d2 3, mend b")
    .ends_with("At d2, Ben already fits with Ada.")
  expect last_answer("moor a c2 0, moor b d2 0, mend b")
    .ends_with("At d2, on another beat, Ben could fit with Ada.")

  // Ada and Ben agree, but leave no room.
  expect last_answer("lake 4, moor a c2 0, moor b f2 0, mend c").ends_with("""
    No mooring can mend Cleo's voice. Another boat has to move or change its beat.
    Type `hint` for a way forward.
    """)

  // Ben and Cleo disagree, and Ada could join neither.
  expect last_answer("lake 4, moor a f3 6, moor b b3 2, moor c h4 4, mend a").ends_with("""
    No mooring can mend Ada's voice. Another boat has to move or change its beat.
    Type `hint` for a way forward.
    """)
}

test "mend leaves out one of two voices that are out of step" {
  expect last_answer("lake 3, moor a d2 0, moor b e2 0, mend c").starts_with("""
    The other voices disagree, so this leaves out Ben.
    14 moorings could put Cleo in harmony with Ada.
    """)
}

test "mend shades against the largest group, and moves no boat" {
  moves = "lake 5, moor a h5 7, moor b c5 3, moor c i6 11, moor d i7 6"
  expect last_answer("{moves}, mend d") == """
    The other voices disagree, so this leaves out Ada.
    3 moorings could put Dev in harmony with Ben and Cleo.

        a b c d e f g h i j k l m
     1  # # # # # # # # # # 1 # #   Singer  At   Beat   Delay to  1  2  3  4
     2  # # . . . # # # . . . # #   Ada     h5      7             7  4  8  5
     3  # . . . . 2 # # . . . . #   Ben     c5      3            12  5  3 10
     4  3 . . . . # # # . . . . #   Cleo    i6     11             7  6 10  5
     5  # . B . . . # A * . . . 4   Dev     i7      6             8  7 11  6
     6  # # + . . . . . C . . # #
     7  # # # . . . . . D . # # #
     8  # # # # # # # # # # # # #

    * works on beat 6, and + on another starting beat.
    At i7, on another beat, Dev could fit with Ben and Cleo.
    A shaded mooring may leave no room for Ada.
    Type `hint` for a way forward.
    """
  expect last_answer("{moves}, mend d, look") == last_answer("{moves}, look")
}

test "mend leaves out one of two voices that are on the same phrase" {
  moves = "lake 3, moor a d2 0, moor b c3 10"
  expect last_answer("{moves}, mend c") == """
    The other voices disagree, so this leaves out Ben.
    13 moorings could put Cleo in harmony with Ada.

        a b c d e f g h i j
     1  # # # # # # # # # #   Singer  At   Beat   Delay to  1  2
     2  # # # A . + . 1 # #   Ada     d2      0             4  5
     3  # . B . + . + . . #   Ben     c3     10             6  3
     4  # + . + . + . + + #   Cleo    ashore
     5  # 2 + . + . + . # #
     6  # # # # + . + # # #
     7  # # # # # # # # # #

    + works, if you find the right starting beat.
    A shaded mooring may leave no room for Ben.
    Type `hint` for a way forward.
    """
}

test "mend prefers a group that the voice fits, and keeps voices that agree" {
  moves = "lake 3, moor a d5 2, moor b i3 8, moor c f3 3"
  expect last_answer("{moves}, mend b") == """
    The other voices disagree, so this leaves out Ada.
    12 moorings could put Ben in harmony with Cleo.

        a b c d e f g h i j
     1  # # # # # # # # # #   Singer  At   Beat   Delay to  1  2
     2  # # # . + . + 1 # #   Ada     d5      2             7  2
     3  # + . + . C . + B #   Ben     i3      8             2  9
     4  # . + . + . + . . #   Cleo    f3      3             3  6
     5  # 2 . A . + . + # #
     6  # # # # . * . # # #
     7  # # # # # # # # # #

    * works on beat 8, and + on another starting beat.
    At i3, Ben already fits with Cleo.
    A shaded mooring may leave no room for Ada.
    Type `hint` for a way forward.
    """

  expect last_answer("{moves}, mend a") == """
    4 moorings could mend Ada's voice, if the other boats stay as they are.

        a b c d e f g h i j
     1  # # # # # # # # # #   Singer  At   Beat   Delay to  1  2
     2  # # # . . . . 1 # #   Ada     d5      2             7  2
     3  # . . + . C . . B #   Ben     i3      8             2  9
     4  # . . . + . . . . #   Cleo    f3      3             3  6
     5  # 2 . A . + . . # #
     6  # # # # . + . # # #
     7  # # # # # # # # # #

    * works on beat 2, and + on another starting beat.
    At d5, Ada can't fit with Ben and Cleo.
    """
}

test "mend leaves out as many voices as it has to" {
  moves = "lake 5, moor a k6 0, moor b c2 7, moor c i2 4, moor d d7 3"
  expect last_answer("{moves}, mend a") == """
    The other voices disagree, so this leaves out Ben and Cleo.
    3 moorings could put Ada in harmony with Dev.

        a b c d e f g h i j k l m
     1  # # # # # # # # # # 1 # #   Singer  At   Beat   Delay to  1  2  3  4
     2  # # B . . # # # C . * # #   Ada     k6      0             5  8 12  3
     3  # . . . . 2 # # . . . . #   Ben     c2      7             9  4  4 13
     4  3 . . . . # # # . . . . #   Cleo    i2      4             3  4 10  7
     5  # . . + . . # . . . . . 4   Dev     d7      3            13  6  6 11
     6  # # . + . . . . . . A # #
     7  # # # D . . . . . . # # #
     8  # # # # # # # # # # # # #

    * works on beat 0, and + on another starting beat.
    At k6, Ada can't fit with Dev.
    A shaded mooring may leave no room for Ben and Cleo.
    Type `hint` for a way forward.
    """
}

test "mend chooses a group for each voice on the largest lake" {
  moves = "lake 8, moor a e2 0, moor b g9 0, moor c j6 9, moor d m5 4, moor e m8 0"
  expect last_answer("{moves}, mend e") == """
    The other voices disagree, so this leaves out Ada.
    3 moorings could put Eli in harmony with Ben, Cleo and Dev.

        a b c d e f g h i j k l m n o
     1  # # # # # # 1 # # # # # # # #   Singer  At   Beat   Delay to  1  2  3  4  5
     2  # # # 2 A . . . . , , # # # #   Ada     e2      0             3  1  3 13 14
     3  # # . . . . . . . . . , , # #   Ben     g9      0             8 10  6 12  5
     4  # . . . . 3 . . . . . . . . #   Cleo    j6      9             8 10  6  6  5
     5  # . . . # # # . . . , . D . 4   Dev     m5      4            10 12  8  2  7
     6  # , . . . # * . . C , , . . #   Eli     m8      0            13 15 11  5  4
     7  # , , . . . . . . . . . . . #
     8  # # . . . . . # # . . . E # #
     9  # # # # . . B # # * . # # # #
    10  # # # # # # # # # # 5 # # # #

    * works on beat 0, and + on another starting beat.
    At m8, on another beat, Eli could fit with Ben, Cleo and Dev.
    A shaded mooring may leave no room for Ada.
    Type `hint` for a way forward.
    """

  expect last_answer("{moves}, mend a") == """
    The other voices disagree, so this leaves out Eli.
    2 moorings could put Ada in harmony with Ben, Cleo and Dev.

        a b c d e f g h i j k l m n o
     1  # # # # # # 1 # # # # # # # #   Singer  At   Beat   Delay to  1  2  3  4  5
     2  # # # 2 A . . . . , , # # # #   Ada     e2      0             3  1  3 13 14
     3  # # . . . . . . . . . , , # #   Ben     g9      0             8 10  6 12  5
     4  # . . . . 3 . . . . . . . . #   Cleo    j6      9             8 10  6  6  5
     5  # . . . # # # . . . , . D . 4   Dev     m5      4            10 12  8  2  7
     6  # , . . . # * . . C , , . . #   Eli     m8      0            13 15 11  5  4
     7  # , , . . . . . . . . . . . #
     8  # # . . . . . # # . . . E # #
     9  # # # # . . B # # * . # # # #
    10  # # # # # # # # # # 5 # # # #

    * works on beat 0, and + on another starting beat.
    At e2, Ada can't fit with Ben, Cleo and Dev.
    A shaded mooring may leave no room for Eli.
    Type `hint` for a way forward.
    """
}

test "a voice that mend leaves out still counts toward winning" {
  moves = "{winning(5)}, beat a 1"
  advice = last_answer("{moves}, mend d")
  expect advice.contains("leaves out Ada.")
  expect advice.ends_with("""
    At g7, Dev already fits with Ben and Cleo.
    A shaded mooring may leave no room for Ada.
    Type `hint` for a way forward.
    """)
  expect not last_answer("{moves}, mend d, moor d g7").contains("falls into step")
  expect last_answer("{moves}, mend d, beat a 0").contains("falls into step")
}

test "mend names whom a singer can't fit with, where a hint keeps others" {
  moves = "lake 3, moor a c3 6, moor b h5 9, moor c g5 9, hint, hint"
  expect last_answer(moves).lines().has("Ada should stay at c3, on another beat.")
  expect last_answer("{moves}, mend a").lines().has("At c3, Ada can't fit with Ben.")
}

test "mend names the voices that it judges against, even if none is left out" {
  moves = "lake 2, moor a d2 0, moor b e3 4, hint, mend b"
  expect last_answer(moves).ends_with("\nAt e3, Ben can't fit with Ada.")
  expect last_answer("{moves}, moor b d3 0, mend b")
    .ends_with("\nAt d3, on another beat, Ben could fit with Ada.")
  expect last_answer("{moves}, moor b d3 0, mend b, beat b 4, mend b")
    .ends_with("\nAt d3, Ben already fits with Ada.")
}

test "mend warns that a mooring may leave no room for those who are ashore" {
  (key, warning) =
    ("+ works, if you find the right starting beat.", "A shaded mooring may leave no room for")
  expect last_answer("lake 8, mend a").ends_with("\n{key}\n{warning} Ben, Cleo, Dev and Eli.")
  expect last_answer("lake 8, mend a, moor a h3 0, mend a")
    .ends_with("\nAda already fits at h3.\n{warning} Ben, Cleo, Dev and Eli.")
  expect last_answer("lake 8, mend a, moor a h3 0, mend a, mend b")
    .ends_with("\n{key}\n{warning} Cleo, Dev and Eli.")
}

test "mend's warning names just those who are ashore or left out" {
  four = "lake 8, moor a g6 0, moor b g9 0, moor c j6 9, moor d m5 4, mend e"
  five = "{four}, moor e m8 1, mend e"
  expect last_answer(four).ends_with("\n+ works, if you find the right starting beat.")
  expect last_answer(five)
    .ends_with("\nAt m8, on another beat, Eli could fit with Ada, Ben, Cleo and Dev.")
  expect last_answer("{five}, lift a, mend d").ends_with("""
    At m5, Dev already fits with Ben and Cleo.
    A shaded mooring may leave no room for Ada and Eli.
    Type `hint` for a way forward.
    """)
}

test "mend points to hint when two pairs each fit, but not with the other" {
  moves = "lake 5, moor a c5 4, moor b c6 0, moor c g6 10, moor d g7 0, mend a"
  expect last_answer(moves).ends_with("""
    * works on beat 4, and + on another starting beat.
    At c5, Ada already fits with Ben.
    A shaded mooring may leave no room for Cleo and Dev.
    Type `hint` for a way forward.
    """)
  expect last_answer("{moves}, mend c").ends_with("""
    * works on beat 10, and + on another starting beat.
    At g6, Cleo already fits with Dev.
    A shaded mooring may leave no room for Ada and Ben.
    Type `hint` for a way forward.
    """)
}

test "mend points to hint for a singer who's ashore, if it leaves a voice out" {
  expect last_answer("lake 7, moor c d2 5, moor d k4 1, mend a").ends_with("""
    + works, if you find the right starting beat.
    A shaded mooring may leave no room for Ben and Dev.
    Type `hint` for a way forward.
    """)
}

test "a hint comes in three steps, and the third is repeated" {
  moves = "lake 5, moor a h5 7, moor b c5 3, moor c i6 11, moor d i7 6"
  opening = "This lake can be won in 2 moves.\nBen and Cleo needn't change.\nBegin with Dev.\n"
  (place, more) = ("Dev should stay at i7, on another beat.\n", "Type `hint` again for more.")
  expect last_answer("{moves}, hint") == opening + more
  expect last_answer("{moves}, hint, hint") == opening + place + more
  for asked in 3..=5 {
    expect last_answer(moves + ", hint".repeat(asked)) == opening + place + "Type `moor d i7 4`."
  }

  expect last_answer("{moves}, hint, hint, hint, look") == last_answer("{moves}, look")
  expect last_answer("{winning(5)}, hint") == "The round is already in step."
}

test "the list of lakes gives each one's count of hints" {
  moves = "hint, {winning(1)}, next, hint, hint, {winning(2)}, {winning(3)}"
  expect last_answer("{moves}, next, hint, next, hint, hint, lakes").starts_with("""
      1 The Millpond    2 singers, 1 listener, won with 1 hint
      2 Two Banks       2 singers, 2 listeners, won with 2 hints
      3 Evening Water   3 singers, 2 listeners, won
      4 The Island      3 singers, 3 listeners, 1 hint
    > 5 The Horseshoe   4 singers, 4 listeners, 2 hints
      6 The Reed Beds   3 singers, 3 listeners

    """)
}

test "a win is announced, and marked in the list of lakes" {
  expect not last_answers("moor a c2 0, moor b d2 2", 2).contains("falls into step")
  output = last_answers("moor a c2 0, moor b d2 3, next, lakes", 3)
  expect output.contains("The round falls into step on every shore.")
  expect output.contains("  1 The Millpond    2 singers, 1 listener, won\n")
  expect output.contains("> 2 Two Banks       2 singers, 2 listeners\n")
}

const nothing_to_undo = "There's nothing to undo on this lake."

test "undo is answered with the map and what's heard, until there's nothing left" {
  moves = "lake 2, moor a d2 0, moor b e3 4, beat b 2"
  expect last_answers(moves + ", undo".repeat(4), 4) == """
        a b c d e f g h i
     1  # # # # # # # # #   Singer  At   Beat   Delay to  1  2
     2  # # # A . . # # #   Ada     d2      0             4  7
     3  1 . . . B . . . #   Ben     e3      4             4  5
     4  # # . . . . . . 2
     5  # # # # . . # # #
     6  # # # # # # # # #

    Beat        0  1  2 |  3  4  5
    1 Miller    .  .  B |  .  A  .
    2 Angler    .  A  . |  B  .  .

    Miller: against A, B is 1 late.
    Angler: against A, B is 1 early.

        a b c d e f g h i
     1  # # # # # # # # #   Singer  At   Beat   Delay to  1  2
     2  # # # A . . # # #   Ada     d2      0             4  7
     3  1 . . . . . . . #   Ben     ashore
     4  # # . . . . . . 2
     5  # # # # . . # # #
     6  # # # # # # # # #

    Beat        0  1  2 |  3  4  5
    1 Miller    .  .  . |  .  A  .
    2 Angler    .  A  . |  .  .  .

        a b c d e f g h i
     1  # # # # # # # # #   Singer  At   Beat   Delay to  1  2
     2  # # # . . . # # #   Ada     ashore
     3  1 . . . . . . . #   Ben     ashore
     4  # # . . . . . . 2
     5  # # # # . . # # #
     6  # # # # # # # # #

    There's nothing to undo on this lake.
    """
}

test "one undo takes back a whole clear" {
  two = "lake 5, moor a h5 7, moor b c5 3"
  three = "{two}, moor c i6 11"
  expect last_answer("{three}, clear, undo") == last_answer(three)
  expect last_answer("{three}, clear, undo, lift b, undo") == last_answer(three)
  expect last_answer("{three}, clear, undo, lift b, undo, undo") == last_answer(two)
}

test "undo passes over refused lines, and those that changed nothing" {
  first = "clear, undo, moor a c2 0"
  moves = "{first}, moor a d3 5, moor a d3 5, beat a 5, moor a a1 0, lift b, look, mend b"
  expect last_answer("clear, undo") == nothing_to_undo
  expect last_answer("{moves}, undo") == last_answer(first)
  expect last_answer("{moves}, undo, undo") == last_answer("clear")
  expect last_answer("{moves}, undo, undo, undo") == nothing_to_undo
}

test "each lake remembers its own changes through visits to others" {
  away = "lake 3, moor a d2 0, moor b c3 10, lake 4, undo"
  back = "{away}, moor a c2 0, lake 3, undo"
  expect last_answer(away) == nothing_to_undo
  expect last_answer(back) == last_answer("lake 3, moor a d2 0")
  expect last_answer("{back}, lake 4") == last_answer("lake 4, moor a c2 0, look")
  expect last_answer("{back}, lake 4, undo") == last_answer("lake 4, clear")
  expect last_answer("{back}, lake 4, undo, undo") == nothing_to_undo
  expect last_answer("{back}, lake 4, undo, undo, lake 3")
    == last_answer("lake 3, moor a d2 0, look")
}

test "a change that's taken back is forgotten, and no undo is taken back" {
  first = "lake 2, moor a d2 0"
  moves = "{first}, moor a e3 1, undo, moor b e3 4"
  expect last_answer(moves) == last_answer("{first}, moor b e3 4")
  expect last_answer("{moves}, undo") == last_answer(first)
  expect last_answer("{moves}, undo, undo") == last_answer("lake 2, clear")
  expect last_answer("{moves}, undo, undo, undo") == nothing_to_undo
}

test "a win that undo brings back is announced again" {
  win = "lake 2, moor a d2 0, moor b d3 4"
  expect last_answer("{win}, clear, undo") == last_answer(win)
  expect last_answer("{win}, clear, undo, lakes").contains("2 singers, 2 listeners, won\n")
}

test "undo with anything after it takes nothing back" {
  moves = "moor a c2 0, undo a, undo 2"
  expect last_answer(moves) == "Type `undo` to take back the last change on this lake."
  expect last_answer("{moves}, UNDO") == last_answer("clear")
  expect last_answer("{moves}, UNDO, undo") == nothing_to_undo
}

test "the help gives undo after clear, and the welcome doesn't name it" {
  expect last_answer("help").contains("""
    bring everyone ashore
      undo                       take back the last change on this lake
      look
    """)
  expect not welcome().contains("undo")
}

test "a win points to a lake that's still to be won, until there are none" {
  expect last_answer(winning(3)).ends_with("Type `next` to row on.")
  expect last_answer("{winning(1)}, {winning(8)}")
    .ends_with("Type `lake 2` for one that's still waiting for its song.")
  everything = List.filled_by(8, index => winning(index + 1)).join(", ")
  expect last_answer(everything).ends_with("Every lake has had its song. Good night!")
}

test "the columns line up on the largest lake, where numbers have two digits" {
  expect last_answer(winning(8)).ends_with("""
        a b c d e f g h i j k l m n o
     1  # # # # # # 1 # # # # # # # #   Singer  At   Beat   Delay to  1  2  3  4  5
     2  # # # 2 . . . . . , , # # # #   Ada     h4      0             4  6  2  8  9
     3  # # . . . . . . . . . , , # #   Ben     k4      6             7  9  5  5  6
     4  # . . . . 3 . A . . B . . C #   Cleo    n4     12            10 12  8  2  9
     5  # . . . # # # . . . , . . . 4   Dev     m7     13            12 14 10  4  5
     6  # , . . . # . . . . , , . . #   Eli     g8      9             7  9  5 11  6
     7  # , , . . . . . . . . . D . #
     8  # # . . . . E # # . . . . # #
     9  # # # # . . . # # . . # # # #
    10  # # # # # # # # # # 5 # # # #

    Beat        0  1  2 |  3  4  5 |  6  7  8 |  9 10 11 | 12 13 14
    1 Miller    .  E  . |  .  A  . |  .  C  . |  .  D  . |  .  B  .  in harmony
    2 Angler    B  .  . |  E  .  . |  A  .  . |  C  .  . |  D  .  .  in harmony
    3 Shepherd  .  .  A |  .  .  C |  .  .  D |  .  .  B |  .  .  E  in harmony
    4 Hermit    .  .  D |  .  .  E |  .  .  A |  .  .  B |  .  .  C  in harmony
    5 Heron     E  .  . |  D  .  . |  C  .  . |  A  .  . |  B  .  .  in harmony

    The round falls into step on every shore. As Ada begins, they hear:

                                Miller    Angler    Shepherd  Hermit    Heron
      Lamplight on the water    Ada       Ada       Ada       Ada       Ada
      Oars are lying still      Eli       Eli       Eli       Eli       Cleo
      Sing, and let it travel   Ben       Ben       Ben       Dev       Dev
      Over to the mill          Dev       Dev       Dev       Cleo      Eli
      Round and round the hill  Cleo      Cleo      Cleo      Ben       Ben

    Type `lake 1` for one that's still waiting for its song.
    """)
}

test "mistakes and blank lines leave the boats where they were" {
  (moves, mistakes) = ("next\nmoor a d2 1\nmoor b e3 4\n", "\nrow\nmoor b d2\nbeat a 6\nlake 9\n")
  look = copy printed(moves + "look").trim_prefix(printed(moves))
  expect look.contains("Ben     e3      4")
  expect printed(moves + mistakes + "look").ends_with(look)
}

test "the welcome fits in 80 columns, and ends with the first lake" {
  text = welcome()
  expect text.lines().all(line => line.size <= 80)
  expect text.contains("Lake 1 of 8") and text.trim_end().ends_with(last_answer("look"))
}

test "the welcome and the help give the rules, and the help lists every command" {
  help = last_answer("help")
  for text in [welcome(), help] {
    expect text.contains("whole number of phrases apart, with no two on the same phrase")
    expect text.contains(". open water   , reeds   # land")
  }

  for verb in "moor beat lift mend hint clear undo look lakes lake next help quit".words() {
    expect help.contains("\n  {verb} ")
  }
}

test "each mistake gets one line that explains it" {
  expect last_answer("row") == "That isn't a command. Type `help` for the list."
  expect printed([0xff, 0x1b, '\n']) == "That isn't a command. Type `help` for the list."
  expect last_answer("lift z") == "Name a singer by their initial or their name, such as a or Ada."
  expect last_answer("lift") == "Type `lift SINGER` to bring a singer ashore."
  expect last_answer("hint a") == "Type `hint` to get a hint, and again for more of it."
  expect last_answer("undo 2") == "Type `undo` to take back the last change on this lake."
  expect last_answer("undo") == "There's nothing to undo on this lake."
  expect last_answer("lift c") == "Only A to B sing on this lake."
  expect last_answer("beat b 1") == "Ben is ashore."
  expect last_answer("lake 9") == "The lakes are numbered 1 to 8."
  expect last_answer("lake 8, next") == "This is the last lake. Type `lakes` to see the others."
  expect last_answer("moor a h1") == "That square is off the map."
  expect last_answer("moor a a3") == "That square is dry land."
  expect last_answer("lake 6, moor a f2") == "No boat can moor in the reeds."
  expect last_answer("moor a c2, moor b c2") == "Ada is already moored there."
  expect last_answer("moor a c2 8") == "This tune's beats are 0 to 7."
}

test "blank lines are ignored, and so is everything after quit" {
  expect printed("\n  \r\nquit\nhelp\n") == ""
}

test "a line is answered before the next is typed" {
  with_game(() => {
    process = start_command("", has_terminal: true)
    process.type_text("help\n")
    expect becomes_true(1s, () => process.terminal_output().contains("leave the game"))
    process.type_text("quit\n")
    expect process.wait_for_exit(1s) == 0
  })
}

const too_long = "That isn't a command. The line is too long."

test "a line that goes on and on is refused before it ends, and play goes on" {
  with_game(() => {
    process = start_command("")
    process.type_text("moor a c2 0\n" + "a ".repeat(20_000))
    expect becomes_true(1s, () => process.stdout().contains(too_long))
    process.type_text("\nmoor b d2 3\nquit\n")
    expect process.wait_for_exit(1s) == 0
    expect process.stdout().contains("The round falls into step")
  })
}

test "a line of 4,096 bytes with its ending is read whole" {
  ending = each("\n", "\r\n", "")
  expect printed("lift" + "a{ending}".pad_start(4092)) == "Ada is ashore."
}

test "a longer line gets one answer, and no part of it is carried out" {
  (size, ending) = (each(4097, 4098, 8192, 70_000), each("\n", "\r\n"))
  line = "quit" + "quit{ending}".pad_start(size - 4)
  expect printed(line + line + "lift a") == "{too_long}\n\n{too_long}\n\nAda is ashore."
  expect printed("quit".pad_end(size)) == too_long
}

test "the game takes no arguments" {
  with_game(() => {
    expect run_command("--help").stdout.contains("usage")
    expect run_command("extra").exit_code == 2
  })
}
