// A Round Across the Lake: reads a command from each line of input, and prints the answer.
import cli
import io
import ./dialog
import ./game { Game }

// A puzzle about mooring singers so that their round falls into step on every shore.
data Options {}

Options is cli.Cli

// A blank line sets each answer apart from what the player types next.
fn say(lines: [Text]) {
  for line in lines { Console.print(line) }
  Console.print("")
}

fn play() {
  var game = Game(), input = io.stdin()
  say(dialog.welcome(game))
  while input.read_line() is some(line) {
    match dialog.respond(edit game, line) {
      :say(lines) => say(lines)
      :ignore => {}
      :leave => return
    }
  }
}

fn main() -> u8 {
  claim never panics

  _ = cli.read<Options>("round") catch e { return cli.report(e) }
  play() catch e { return io.report(2, "round: {e}") }
  0
}
