import ./helpers { boat }
import ./play { game_after }

test "a boat that's given no beat keeps its own, or starts on 0" {
  expect game_after("moor a c2").round().boats == [boat("c2", 0), none]
  expect game_after("moor a c2 5, moor a d2").round().boats == [boat("d2", 5), none]
  expect game_after("moor a c2 5, beat a 7").round().boats == [boat("c2", 7), none]
}

test "each lake keeps its own boats, and clear empties only this one" {
  game = game_after("moor a c2 1, next, moor b d2 2, lake 3, moor c d2 3, clear, lake 1")
  expect game.round().boats == [boat("c2", 1), none]
  expect game.puzzles[1].round.boats == [none, boat("d2", 2)]
  expect game.puzzles[2].round.boats == [none, none, none]
}

test "a lake stays won after its boats move" {
  expect game_after("moor a c2 0, moor b d2 2").puzzles.all(puzzle => not puzzle.was_won)
  game = game_after("moor a c2 0, moor b d2 2, beat b 3, lift a")
  expect game.puzzles[0].was_won and game.puzzles[1..].all(puzzle => not puzzle.was_won)
}

test "commands that don't suit this lake are refused" {
  expect game_after(each("moor c c2", "beat c 0", "lift c", "mend c")) fails Objection.not_singing
  expect game_after(each("beat b 0", "lift b")) fails Objection.ashore(1)
  expect game_after("moor a c2 {each(-1, 8, 25)}") fails Refusal.no_such_beat
  expect game_after("lake {each(-1, 0, 9)}") fails Objection.no_such_lake
  expect game_after("lake 8, next") fails Objection.no_next_lake
}
