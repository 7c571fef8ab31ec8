// The answer to `hint`, which says more at each step.
import ../cast
import ../hints { HintStep, last_step }
import ../planning { Move }
import ../round { Round }
import ../wording { names }

pub fn answer(round: Round, step: HintStep) -> List<Text> {
  moves = planning.plan(round) else return ["This lake can't be won."]
  first = moves.first() else return ["The round is already in step."]
  var lines: List<Text> = ["This lake can be won in {moves.size.with_noun("move", "moves")}."]
  untouched = planning.untouched(round, moves)
  if not untouched.is_empty() { lines.push("{names(untouched)} needn't change.") }
  lines.push("Begin with {cast.singer_name(first.singer)}.")
  if step >= 2 { lines.push(where_to(round, first)) }
  lines.push(if step == last_step { what_to_type(first) } else { "Type `hint` again for more." })
  lines
}

fn where_to(round: Round, move: Move) -> Text {
  (name, spot) = (cast.singer_name(move.singer), move.boat.spot)
  if round.singer_at(spot) == move.singer {
    "{name} should stay at {spot.name()}, on another beat."
  } else {
    "{name} should go to {spot.name()}."
  }
}

fn what_to_type(move: Move) -> Text {
  initial = cast.letter(move.singer).lower_ascii()
  "Type `moor {initial} {move.boat.spot.name()} {move.boat.start}`."
}
