// How tests play a sitting. A script is the lines that a player types, with commas between them, as
// in "lake 2, moor a d2 0, mend b". A file that runs main by these has to say `with scenarios`.
import ./command
import ./dialog
import ./game { Game }
import ./helpers { solutions }
import ./main { printed }

pub fn said(edit game: Game, line: Str) -> List<Text> {
  :say(lines) = dialog.respond(edit game, line) else panic("no answer")
  lines
}

fn lines_of(script: Str) -> List<Str> { script.split(',').map(line => line.trim()) }

pub data Turn { line: Text, answer: Text }

// What main prints doesn't show where one answer ends and the next begins. So the answers are taken
// one at a time from a Game, and then main has to print just the same.
pub fn play(script: Str) -> List<Turn> {
  lines = lines_of(script)
  var game = Game()
  turns = lines.map(line => Turn { line, answer: said(edit game, line).join("\n") })
  expect printed(lines.join("\n")) == joined(turns)
  turns
}

fn joined(turns: [Turn]) -> Text { turns.map(turn => turn.answer).join("\n\n") }

// The answers to a script's last lines, as they're printed.
pub fn last_answers(script: Str, count: Size) -> Text { joined(play(script).last_items(count)) }

pub fn last_answer(script: Str) -> Text { last_answers(script, 1) }

// The game that a script leaves. This fails if any line is refused.
pub fn game_after(script: Str) -> Game {
  var game = Game()
  for line in lines_of(script) { game.apply(command.parse(line) else panic("a blank line")) }
  game
}

// A script that goes to a lake, which is numbered from 1, and wins it.
pub fn winning(number: Int) -> Text {
  var script = "lake {number}"
  for singer, boat in solutions[number - 1] {
    script.add(", moor {"abcde"[singer..singer + 1]} {boat.spot.name()} {boat.start}")
  }

  script
}
