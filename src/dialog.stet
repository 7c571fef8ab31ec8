// What the game says to the player: the welcome, the view of a lake, and which answer a line gets.
import ./answers/hint
import ./answers/lake_list
import ./answers/mend
import ./answers/mistakes
import ./chart
import ./command { Verb }
import ./finale
import ./game { Game, Objection, is_carried_out, keeps_counts, keeps_score }
import ./hearing
import ./report
import ./round { Refusal }

pub type Reply = say(List<Text>) | ignore | leave

const rules = """
  Moor each singer's boat and give it a starting beat. A voice reaches a listener
  one beat later for each step along a row or a column, and the tune repeats, so a
  full song's delay counts as none. Every listener must hear the voices begin a
  whole number of phrases apart, with no two on the same phrase.

  On the map:   . open water   , reeds   # land   1 a listener   A Ada's boat
  Under it, a row for each listener shows the beat on which each voice begins.
  """

pub fn welcome(game: Game) -> List<Text> {
  first_steps = "Try `moor a c2 0` to moor Ada, `mend b` to see where Ben could go, or `help`."
  ["A ROUND ACROSS THE LAKE", "", rules, "", first_steps, ""] + introduction(game)
}

// Carries out one line of input.
pub fn respond(edit game: Game, line: [u8]) -> Reply {
  proved require line.size <= command.max_line_bytes

  // A command that the rules allow is carried out, and any other line changes nothing.
  claim if command.parse(line) returns some(typed) and (old game).allows(typed) {
    is_carried_out(typed, old game, game)
  } else {
    game == old game and if result is :say(lines) { lines.size == 1 }
  }

  claim keeps_score(old game, game)
  claim keeps_counts(old game, game)

  // A hint moves no boat and marks no lake as won.
  claim if command.parse(line) returns some(:hint) {
    game.puzzles.size == (old game).puzzles.size and every index, was in (old game).puzzles {
      game.puzzles[index].round == was.round and game.puzzles[index].was_won == was.was_won
    }
  }

  // Only a line that's read as `quit` ends the sitting, and only one that's read as blank goes
  // unanswered. How lines are read is only tested.
  claim (result is :leave) == (command.parse(line) returns some(:quit))
  claim (result is :ignore) == (command.parse(line) returns none)
  claim terminates

  command =
    (command.parse(line) catch e { return :say([mistakes.misread_message(e)]) }) else return :ignore
  game.apply(command) catch e {
    message = match e {
      Objection(objection) => mistakes.objection_message(game, objection)
      Refusal(refusal) => mistakes.refusal_message(game.round(), refusal)
    }

    return :say([message])
  }

  match command {
    :moor(_, _, _) | :beat(_, _) | :lift(_) | :clear | :undo => :say(scene(game))
    :mend(singer) => :say(mend.answer(game.round(), singer))
    :hint => :say(hint.answer(game.round(), game.here().hints.step))
    :look | :lake(_) | :next => :say(introduction(game))
    :lakes => :say(lake_list.answer(game))
    :help => :say(help())
    :quit => :leave
  }
}

fn introduction(game: Game) -> List<Text> {
  lake = game.round().lake
  tune = lake.tune
  [
    "Lake {game.current + 1} of {game.puzzles.size}: {lake.name}",
    "The tune has {tune.phrases} phrases of {tune.phrase_beats} beats, so it repeats every {tune.beats()}.",
    lake.advice,
    "",
  ] + scene(game)
}

fn scene(game: Game) -> List<Text> {
  round = game.round()
  var lines = chart.draw(round)
  if round.boats.any(entry => entry is not none) { lines += [""] + report.what_is_heard(round) }
  if hearing.is_won(round) { lines += [""] + congratulations(game) }
  lines
}

fn congratulations(game: Game) -> List<Text> {
  proved require hearing.is_won(game.round())

  ["The round falls into step on every shore. As Ada begins, they hear:", ""]
    + finale.song(game.round())
    + ["", where_next(game)]
}

fn where_next(game: Game) -> Text {
  waiting = game.puzzles.find_where(puzzle => not puzzle.was_won)
    else return "Every lake has had its song. Good night!"
  if game.puzzles.get(game.current + 1)?.was_won == false { return "Type `next` to row on." }
  "Type `lake {waiting + 1}` for one that's still waiting for its song."
}

fn help() -> List<Text> {
  [rules, ""] + Verb.all.map(verb => "  {verb.usage.pad_end(27)}{verb.purpose}")
}
