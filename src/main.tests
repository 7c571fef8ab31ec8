// These tests run the real main on a simulated machine.
import server/scenarios { becomes_true, run_command, start_command }
import ./play { last_answer, last_answers, winning }

with scenarios

fn with_game(scene: fn()) { scenarios.run(main, autostart: false, scene) }

fn whole_output(input: [u8]) -> Text {
  var output = ""
  with_game(() => {
    result = run_command("", input: input)
    expect result.exit_code == 0 and result.stderr == ""
    output = result.stdout
  })

  output
}

pub fn welcome() -> Text { whole_output("") }

// What the game prints after its welcome, without the blank line at the end.
pub fn printed(input: [u8]) -> Text {
  output = whole_output(input)
  rest = output.strip_prefix(welcome()) else panic("the welcome is missing")
  copy rest.trim_end()
}

test "a move is answered with the map and what's heard" {
  expect last_answer("moor a c2 6") == """
        a b c d e f g
     1  # # # # # # #   Singer  At   Beat   Delay to  1
     2  # # A . . # #   Ada     c2      6             3
     3  1 . . . . . #   Ben     ashore
     4  # # . . . # #
     5  # # # # # # #

    Beat        0  1  2  3 |  4  5  6  7
    1 Miller    .  A  .  . |  .  .  .  .
    """
}

test "a win is announced, and marked in the list of lakes" {
  expect not last_answers("moor a c2 0, moor b d2 2", 2).contains("falls into step")
  output = last_answers("moor a c2 0, moor b d2 3, next, lakes", 3)
  expect output.contains("The round falls into step on every shore.")
  expect output.contains("  1 The Millpond    2 singers, 1 listener, won\n")
  expect output.contains("> 2 Two Banks       2 singers, 2 listeners\n")
}

test "the help gives undo after clear, and the welcome doesn't name it" {
  expect last_answer("help").contains("""
    bring everyone ashore
      undo                       take back the last change on this lake
      look
    """)
  expect not welcome().contains("undo")
}

test "a win points to a lake that's still to be won, until there are none" {
  expect last_answer(winning(3)).ends_with("Type `next` to row on.")
  expect last_answer("{winning(1)}, {winning(8)}")
    .ends_with("Type `lake 2` for one that's still waiting for its song.")
  everything = List.filled_by(8, index => winning(index + 1)).join(", ")
  expect last_answer(everything).ends_with("Every lake has had its song. Good night!")
}

test "the columns line up on the largest lake, where numbers have two digits" {
  expect last_answer(winning(8)).ends_with("""
        a b c d e f g h i j k l m n o
     1  # # # # # # 1 # # # # # # # #   Singer  At   Beat   Delay to  1  2  3  4  5
     2  # # # 2 . . . . . , , # # # #   Ada     h4      0             4  6  2  8  9
     3  # # . . . . . . . . . , , # #   Ben     k4      6             7  9  5  5  6
     4  # . . . . 3 . A . . B . . C #   Cleo    n4     12            10 12  8  2  9
     5  # . . . # # # . . . , . . . 4   Dev     m7     13            12 14 10  4  5
     6  # , . . . # . . . . , , . . #   Eli     g8      9             7  9  5 11  6
     7  # , , . . . . . . . . . D . #
     8  # # . . . . E # # . . . . # #
     9  # # # # . . . # # . . # # # #
    10  # # # # # # # # # # 5 # # # #

    Beat        0  1  2 |  3  4  5 |  6  7  8 |  9 10 11 | 12 13 14
    1 Miller    .  E  . |  .  A  . |  .  C  . |  .  D  . |  .  B  .  in harmony
    2 Angler    B  .  . |  E  .  . |  A  .  . |  C  .  . |  D  .  .  in harmony
    3 Shepherd  .  .  A |  .  .  C |  .  .  D |  .  .  B |  .  .  E  in harmony
    4 Hermit    .  .  D |  .  .  E |  .  .  A |  .  .  B |  .  .  C  in harmony
    5 Heron     E  .  . |  D  .  . |  C  .  . |  A  .  . |  B  .  .  in harmony

    The round falls into step on every shore. As Ada begins, they hear:

                                Miller    Angler    Shepherd  Hermit    Heron
      Lamplight on the water    Ada       Ada       Ada       Ada       Ada
      Oars are lying still      Eli       Eli       Eli       Eli       Cleo
      Sing, and let it travel   Ben       Ben       Ben       Dev       Dev
      Over to the mill          Dev       Dev       Dev       Cleo      Eli
      Round and round the hill  Cleo      Cleo      Cleo      Ben       Ben

    Type `lake 1` for one that's still waiting for its song.
    """)
}

test "mistakes and blank lines leave the boats where they were" {
  (moves, mistakes) = ("next\nmoor a d2 1\nmoor b e3 4\n", "\nrow\nmoor b d2\nbeat a 6\nlake 9\n")
  look = copy printed(moves + "look").trim_prefix(printed(moves))
  expect look.contains("Ben     e3      4")
  expect printed(moves + mistakes + "look").ends_with(look)
}

test "the welcome fits in 80 columns, and ends with the first lake" {
  text = welcome()
  expect text.lines().all(line => line.size <= 80)
  expect text.contains("Lake 1 of 8") and text.trim_end().ends_with(last_answer("look"))
}

test "the welcome and the help give the rules, and the help lists every command" {
  help = last_answer("help")
  for text in [welcome(), help] {
    expect text.contains("whole number of phrases apart, with no two on the same phrase")
    expect text.contains(". open water   , reeds   # land")
  }

  for verb in "moor beat lift mend hint clear undo look lakes lake next help quit".words() {
    expect help.contains("\n  {verb} ")
  }
}

test "each mistake gets one line that explains it" {
  expect last_answer("row") == "That isn't a command. Type `help` for the list."
  expect printed([0xff, 0x1b, '\n']) == "That isn't a command. Type `help` for the list."
  expect last_answer("lift z") == "Name a singer by their initial or their name, such as a or Ada."
  expect last_answer("lift") == "Type `lift SINGER` to bring a singer ashore."
  expect last_answer("hint a") == "Type `hint` to get a hint, and again for more of it."
  expect last_answer("undo 2") == "Type `undo` to take back the last change on this lake."
  expect last_answer("undo") == "There's nothing to undo on this lake."
  expect last_answer("lift c") == "Only A to B sing on this lake."
  expect last_answer("beat b 1") == "Ben is ashore."
  expect last_answer("lake 9") == "The lakes are numbered 1 to 8."
  expect last_answer("lake 8, next") == "This is the last lake. Type `lakes` to see the others."
  expect last_answer("moor a h1") == "That square is off the map."
  expect last_answer("moor a a3") == "That square is dry land."
  expect last_answer("lake 6, moor a f2") == "No boat can moor in the reeds."
  expect last_answer("moor a c2, moor b c2") == "Ada is already moored there."
  expect last_answer("moor a c2 8") == "This tune's beats are 0 to 7."
}

test "blank lines are ignored, and so is everything after quit" {
  expect printed("\n  \r\nquit\nhelp\n") == ""
}

test "a line is answered before the next is typed" {
  with_game(() => {
    process = start_command("", has_terminal: true)
    process.type_text("help\n")
    expect becomes_true(1s, () => process.terminal_output().contains("leave the game"))
    process.type_text("quit\n")
    expect process.wait_for_exit(1s) == 0
  })
}

const too_long = "That isn't a command. The line is too long."

test "a line that goes on and on is refused before it ends, and play goes on" {
  with_game(() => {
    process = start_command("")
    process.type_text("moor a c2 0\n" + "a ".repeat(20_000))
    expect becomes_true(1s, () => process.stdout().contains(too_long))
    process.type_text("\nmoor b d2 3\nquit\n")
    expect process.wait_for_exit(1s) == 0
    expect process.stdout().contains("The round falls into step")
  })
}

test "a line of 4,096 bytes with its ending is read whole" {
  ending = each("\n", "\r\n", "")
  expect printed("lift" + "a{ending}".pad_start(4092)) == "Ada is ashore."
}

test "a longer line gets one answer, and no part of it is carried out" {
  (size, ending) = (each(4097, 4098, 8192, 70_000), each("\n", "\r\n"))
  line = "quit" + "quit{ending}".pad_start(size - 4)
  expect printed(line + line + "lift a") == "{too_long}\n\n{too_long}\n\nAda is ashore."
  expect printed("quit".pad_end(size)) == too_long
}

test "the game takes no arguments" {
  with_game(() => {
    expect run_command("--help").stdout.contains("usage")
    expect run_command("extra").exit_code == 2
  })
}
