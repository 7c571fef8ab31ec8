// These tests run the real main on a simulated machine, and are about its input and output. The
// examples of each feature are in src/examples/.
import server/scenarios { becomes_true, run_command, start_command }

with scenarios

fn with_game(scene: fn()) { scenarios.run(main, autostart: false, scene) }

fn whole_output(input: [u8]) -> Text {
  var output = ""
  with_game(() => {
    result = run_command("", input: input)
    expect result.exit_code == 0 and result.stderr == ""
    output = result.stdout
  })

  output
}

pub fn welcome() -> Text { whole_output("") }

// What the game prints after its welcome, without the blank line at the end.
pub fn printed(input: [u8]) -> Text {
  output = whole_output(input)
  rest = output.strip_prefix(welcome()) else panic("the welcome is missing")
  copy rest.trim_end()
}

test "blank lines are ignored, and so is everything after quit" {
  expect printed("\n  \r\nquit\nhelp\n") == ""
}

test "a line is answered before the next is typed" {
  with_game(() => {
    process = start_command("", has_terminal: true)
    process.type_text("help\n")
    expect becomes_true(1s, () => process.terminal_output().contains("leave the game"))
    process.type_text("quit\n")
    expect process.wait_for_exit(1s) == 0
  })
}

const too_long = "That isn't a command. The line is too long."

test "a line that goes on and on is refused before it ends, and play goes on" {
  with_game(() => {
    process = start_command("")
    process.type_text("moor a c2 0\n" + "a ".repeat(20_000))
    expect becomes_true(1s, () => process.stdout().contains(too_long))
    process.type_text("\nmoor b d2 3\nquit\n")
    expect process.wait_for_exit(1s) == 0
    expect process.stdout().contains("The round falls into step")
  })
}

test "a line of 4,096 bytes with its ending is read whole" {
  ending = each("\n", "\r\n", "")
  expect printed("lift" + "a{ending}".pad_start(4092)) == "Ada is ashore."
}

test "a line that's one byte too long is refused, even if that's only spaces" {
  (longest, too_many) = ("lift" + "a".pad_start(4091), "quit".pad_end(4096))
  expect printed("{longest}\n{too_many}\nlift b\n")
    == "Ada is ashore.\n\n{too_long}\n\nBen is ashore."
}

test "a longer line gets one answer, and no part of it is carried out" {
  (size, ending) = (each(4097, 4098, 8192, 70_000), each("\n", "\r\n"))
  line = "quit" + "quit{ending}".pad_start(size - 4)
  expect printed(line + line + "lift a") == "{too_long}\n\n{too_long}\n\nAda is ashore."
  expect printed("quit".pad_end(size)) == too_long
}

test "the game takes no arguments" {
  with_game(() => {
    expect run_command("--help").stdout.contains("usage")
    refused = run_command("extra")
    expect refused.exit_code == 2 and refused.stdout == "" and refused.stderr.contains("operands")
  })
}
