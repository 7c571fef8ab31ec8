// What the game says to the player.
import ./answers/mend
import ./cast
import ./chart
import ./command { Command, Misread, Verb }
import ./finale
import ./game { Game, Objection, is_carried_out, keeps_counts, keeps_score }
import ./hearing
import ./hints { HintStep, last_step }
import ./planning { Move }
import ./report
import ./round { Refusal, Round }
import ./wording { names }

pub type Reply = say(List<Text>) | ignore | leave

const rules = """
  Moor each singer's boat and give it a starting beat. A voice reaches a listener
  one beat later for each step along a row or a column, and the tune repeats, so a
  full song's delay counts as none. Every listener must hear the voices begin a
  whole number of phrases apart, with no two on the same phrase.

  On the map:   . open water   , reeds   # land   1 a listener   A Ada's boat
  Under it, a row for each listener shows the beat on which each voice begins.
  """

pub const line_too_long = "That isn't a command. The line is too long."

pub fn welcome(game: Game) -> List<Text> {
  first_steps = "Try `moor a c2 0` to moor Ada, `mend b` to see where Ben could go, or `help`."
  ["A ROUND ACROSS THE LAKE", "", rules, "", first_steps, ""] + introduction(game)
}

// Carries out one line of input.
pub fn respond(edit game: Game, line: [u8]) -> Reply {
  proved require line.size <= command.max_line_bytes

  // A command that the rules allow is carried out, and any other line changes nothing.
  claim if command.parse(line) returns some(typed) and (old game).allows(typed) {
    is_carried_out(typed, old game, game)
  } else {
    game == old game and if result is :say(lines) { lines.size == 1 }
  }

  claim keeps_score(old game, game)
  claim keeps_counts(old game, game)

  // A hint moves no boat and marks no lake as won.
  claim if command.parse(line) returns some(:hint) {
    game.puzzles.size == (old game).puzzles.size and every index, was in (old game).puzzles {
      game.puzzles[index].round == was.round and game.puzzles[index].was_won == was.was_won
    }
  }

  // Only a line that's read as `quit` ends the sitting, and only one that's read as blank goes
  // unanswered. How lines are read is only tested.
  claim (result is :leave) == (command.parse(line) returns some(:quit))
  claim (result is :ignore) == (command.parse(line) returns none)
  claim terminates

  command = (command.parse(line) catch e { return :say([misread_message(e)]) }) else return :ignore
  game.apply(command) catch e {
    message = match e {
      Objection(objection) => objection_message(game, objection)
      Refusal(refusal) => refusal_message(game.round(), refusal)
    }

    return :say([message])
  }

  match command {
    :moor(_, _, _) | :beat(_, _) | :lift(_) | :clear | :undo => :say(scene(game))
    :mend(singer) => :say(mend.answer(game.round(), singer))
    :hint => :say(hint(game.round(), game.here().hints.step))
    :look | :lake(_) | :next => :say(introduction(game))
    :lakes => :say(lake_list(game))
    :help => :say(help())
    :quit => :leave
  }
}

fn introduction(game: Game) -> List<Text> {
  lake = game.round().lake
  tune = lake.tune
  [
    "Lake {game.current + 1} of {game.puzzles.size}: {lake.name}",
    "The tune has {tune.phrases} phrases of {tune.phrase_beats} beats, so it repeats every {tune.beats()}.",
    lake.advice,
    "",
  ] + scene(game)
}

fn scene(game: Game) -> List<Text> {
  round = game.round()
  var lines = chart.draw(round)
  if round.boats.any(entry => entry is not none) { lines += [""] + report.what_is_heard(round) }
  if hearing.is_won(round) { lines += [""] + congratulations(game) }
  lines
}

fn congratulations(game: Game) -> List<Text> {
  proved require hearing.is_won(game.round())

  ["The round falls into step on every shore. As Ada begins, they hear:", ""]
    + finale.song(game.round())
    + ["", where_next(game)]
}

fn where_next(game: Game) -> Text {
  waiting = game.puzzles.find_where(puzzle => not puzzle.was_won)
    else return "Every lake has had its song. Good night!"
  if game.puzzles.get(game.current + 1)?.was_won == false { return "Type `next` to row on." }
  "Type `lake {waiting + 1}` for one that's still waiting for its song."
}

fn hint(round: Round, step: HintStep) -> List<Text> {
  moves = planning.plan(round) else return ["This lake can't be won."]
  first = moves.first() else return ["The round is already in step."]
  var lines: List<Text> = ["This lake can be won in {moves.size.with_noun("move", "moves")}."]
  untouched = planning.untouched(round, moves)
  if not untouched.is_empty() { lines.push("{names(untouched)} needn't change.") }
  lines.push("Begin with {cast.singer_name(first.singer)}.")
  if step >= 2 { lines.push(where_to(round, first)) }
  lines.push(if step == last_step { what_to_type(first) } else { "Type `hint` again for more." })
  lines
}

fn where_to(round: Round, move: Move) -> Text {
  (name, spot) = (cast.singer_name(move.singer), move.boat.spot)
  if round.singer_at(spot) == move.singer {
    "{name} should stay at {spot.name()}, on another beat."
  } else {
    "{name} should go to {spot.name()}."
  }
}

fn what_to_type(move: Move) -> Text {
  initial = cast.letter(move.singer).lower_ascii()
  "Type `moor {initial} {move.boat.spot.name()} {move.boat.start}`."
}

fn lake_list(game: Game) -> List<Text> {
  List.filled_by(game.puzzles.size, index => {
    puzzle = game.puzzles[index]
    lake = puzzle.round.lake
    marker = if index == game.current { ">" } else { " " }
    cast_size =
      "{lake.tune.phrases} singers, {lake.listeners.size.with_noun("listener", "listeners")}"
    ending = standing(puzzle.was_won, puzzle.hints.count)
    "{marker} {index + 1} {lake.name.pad_end(16)}{cast_size}{ending}"
  })
}

fn standing(is_won: Bool, hint_count: u64) -> Text {
  noun = if hint_count == 1 { "hint" } else { "hints" }
  match (is_won, hint_count) {
    (false, 0) => ""
    (true, 0) => ", won"
    (false, _) => ", {hint_count} {noun}"
    (true, _) => ", won with {hint_count} {noun}"
  }
}

fn help() -> List<Text> {
  [rules, ""] + Verb.all.map(verb => "  {verb.usage.pad_end(27)}{verb.purpose}")
}

fn misread_message(misread: Misread) -> Text {
  match misread {
    :unknown_verb => "That isn't a command. Type `help` for the list."
    :unknown_singer => "Name a singer by their initial or their name, such as a or Ada."
    :misused(verb) => "Type `{verb.usage}` to {verb.purpose}."
  }
}

fn objection_message(game: Game, objection: Objection) -> Text {
  match objection {
    :not_singing => "Only A to {cast.letter(game.round().boats.size - 1)} sing on this lake."
    :ashore(singer) => "{cast.singer_name(singer)} is ashore."
    :no_such_lake => "The lakes are numbered 1 to {game.puzzles.size}."
    :no_next_lake => "This is the last lake. Type `lakes` to see the others."
    :nothing_to_undo => "There's nothing to undo on this lake."
  }
}

fn refusal_message(round: Round, refusal: Refusal) -> Text {
  match refusal {
    :off_the_map => "That square is off the map."
    :on_land => "That square is dry land."
    :in_reeds => "No boat can moor in the reeds."
    :taken_by(singer) => "{cast.singer_name(singer)} is already moored there."
    :no_such_beat => "This tune's beats are 0 to {round.lake.tune.beats() - 1}."
  }
}
