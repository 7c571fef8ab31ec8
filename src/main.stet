// A Round Across the Lake: reads a command from each line of input, and prints the answer.
import cli
import io
import ./answers/mistakes
import ./command { max_line_bytes }
import ./dialog
import ./game { Game }

// A puzzle about mooring singers so that their round falls into step on every shore.
data Options {}

Options is cli.Cli

type LostOutput { cause: io.Error }

// A blank line sets each answer apart from what the player types next.
fn say(lines: [Text]) {
  io.write_stdout(lines.join("\n") + "\n\n") catch cause { fail LostOutput { cause } }
}

// Drops a line a piece at a time, so that it's never held whole.
fn skip_line(edit input: io.Reader) {
  while input.fill(1) > 0 {
    if input.buffered().find('\n') is some(end) {
      input.skip(end + 1)
      return
    }

    input.skip(input.buffered().size)
  }
}

fn play() {
  var game = Game(), input = io.stdin()
  say(dialog.welcome(game))
  loop {
    next = input.read_line(max_line_bytes) catch io.Error { reason: :too_large, .. } {
      say([mistakes.line_too_long])
      skip_line(edit input)
      continue
    }

    line = next else return
    match dialog.respond(edit game, line) {
      :say(lines) => say(lines)
      :ignore => {}
      :leave => return
    }
  }
}

fn main() -> u8 {
  claim never panics

  _ = cli.read<Options>("round") catch e { return cli.report(e) }
  play() catch e {
    return match e {
      io.Error(unreadable) => io.report(2, "round: {unreadable}")
      LostOutput(lost) if lost.cause.reason is :closed => 141  // As a shell reports a closed pipe.
      LostOutput(lost) => io.report(3, "round: output was lost: {lost.cause}")
    }
  }

  0
}
