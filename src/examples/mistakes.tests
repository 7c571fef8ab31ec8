// Sittings in which a line is refused.
import server/scenarios
import ../main { printed }
import ../play { last_answer, last_answers }

with scenarios

test "each mistake gets one line that explains it" {
  expect last_answer("row") == "That isn't a command. Type `help` for the list."
  expect printed([0xff, 0x1b, '\n']) == "That isn't a command. Type `help` for the list."
  expect last_answer("lift z") == "Name a singer by their initial or their name, such as a or Ada."
  expect last_answer("lift") == "Type `lift SINGER` to bring a singer ashore."
  expect last_answer("hint a") == "Type `hint` to get a hint, and again for more of it."
  expect last_answer("undo 2") == "Type `undo` to take back the last change on this lake."
  expect last_answer("undo") == "There's nothing to undo on this lake."
  expect last_answer("lift c") == "Only A to B sing on this lake."
  expect last_answer("beat b 1") == "Ben is ashore."
  expect last_answer("lake 9") == "The lakes are numbered 1 to 8."
  expect last_answer("lake 8, next") == "This is the last lake. Type `lakes` to see the others."
  expect last_answer("moor a h1") == "That square is off the map."
  expect last_answer("moor a a3") == "That square is dry land."
  expect last_answer("lake 6, moor a f2") == "No boat can moor in the reeds."
  expect last_answer("moor a c2, moor b c2") == "Ada is already moored there."
  expect last_answer("moor a c2 8") == "This tune's beats are 0 to 7."
}

test "mistakes and blank lines leave the boats where they were" {
  (moves, mistakes) = ("next\nmoor a d2 1\nmoor b e3 4\n", "\nrow\nmoor b d2\nbeat a 6\nlake 9\n")
  look = copy printed(moves + "look").trim_prefix(printed(moves))
  expect look.contains("Ben     e3      4")
  expect printed(moves + mistakes + "look").ends_with(look)
}

test "refused moves each say why, and leave undo the move before them" {
  mistakes = "moor b f2 0, moor b d2 0, moor b z26 0, moor b e2 15, beat a -1, mend d, beat c 0"
  expect last_answers("lake 6, moor a d2 14, {mistakes}, undo", 8) == """
    No boat can moor in the reeds.

    Ada is already moored there.

    That square is off the map.

    This tune's beats are 0 to 14.

    This tune's beats are 0 to 14.

    Only A to C sing on this lake.

    Cleo is ashore.

        a b c d e f g h i j k l m n
     1  # # # # # # # # # # # # # #   Singer  At   Beat   Delay to  1  2  3
     2  # 1 # . . , , , . . . # # #   Ada     ashore
     3  # . . . . . . , . . . . . 2   Ben     ashore
     4  # , . . . . . . . . . . . #   Cleo    ashore
     5  # , , . . . , , , , . . . #
     6  # . . . . . . , , . . . # #
     7  # # . . . . . . . . . . 3 #
     8  # # # # . . , . . . # # # #
     9  # # # # # # # # # # # # # #
    """
}

test "a square or a number that can't be read gets the command's usage, and play goes on" {
  mistakes = "row\nlift zed\nmoor a c27 0\nmoor a c2 99999999999999999999\nlake 0\nlake 9\nquit now"
  expect printed("{mistakes}\nquit\nhelp\n") == """
    That isn't a command. Type `help` for the list.

    Name a singer by their initial or their name, such as a or Ada.

    Type `moor SINGER SQUARE [BEAT]` to moor or move a boat, as in: moor a c2 0.

    Type `moor SINGER SQUARE [BEAT]` to moor or move a boat, as in: moor a c2 0.

    The lakes are numbered 1 to 8.

    The lakes are numbered 1 to 8.

    Type `quit` to leave the game.
    """
}
