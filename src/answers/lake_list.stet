// The answer to `lakes`: a row for each lake, with how the player has done there.
import ../game { Game }

pub fn answer(game: Game) -> List<Text> {
  List.filled_by(game.puzzles.size, index => {
    puzzle = game.puzzles[index]
    lake = puzzle.round.lake
    marker = if index == game.current { ">" } else { " " }
    cast_size =
      "{lake.tune.phrases} singers, {lake.listeners.size.with_noun("listener", "listeners")}"
    ending = standing(puzzle.was_won, puzzle.hints.count)
    "{marker} {index + 1} {lake.name.pad_end(16)}{cast_size}{ending}"
  })
}

fn standing(is_won: Bool, hint_count: u64) -> Text {
  noun = if hint_count == 1 { "hint" } else { "hints" }
  match (is_won, hint_count) {
    (false, 0) => ""
    (true, 0) => ", won"
    (false, _) => ", {hint_count} {noun}"
    (true, _) => ", won with {hint_count} {noun}"
  }
}
