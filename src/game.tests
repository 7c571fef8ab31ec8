import ./helpers { boat }
import ./play { game_after }

test "a boat that's given no beat keeps its own, or starts on 0" {
  expect game_after("moor a c2").round().boats == [boat("c2", 0), none]
  expect game_after("moor a c2 5, moor a d2").round().boats == [boat("d2", 5), none]
  expect game_after("moor a c2 5, beat a 7").round().boats == [boat("c2", 7), none]
}

test "each lake keeps its own boats, and clear empties only this one" {
  game = game_after("moor a c2 1, next, moor b d2 2, lake 3, moor c d2 3, clear, lake 1")
  expect game.round().boats == [boat("c2", 1), none]
  expect game.rounds[1].boats == [none, boat("d2", 2)]
  expect game.rounds[2].boats == [none, none, none]
}

test "a lake stays won after its boats move" {
  expect game_after("moor a c2 0, moor b d2 2").won.all(is_won => not is_won)
  game = game_after("moor a c2 0, moor b d2 2, beat b 3, lift a")
  expect game.won[0] and not game.won[1..].has(true)
}

test "undo takes back one change of any kind" {
  change = each("moor a d2", "moor a d2 1", "moor c f2 6", "beat b 1", "lift a", "clear")
  game = game_after("lake 3, moor a e2 0, moor b c3 10, {change}, undo")
  expect game.round().boats == [boat("e2", 0), boat("c3", 10), none]
}

test "a line that leaves the boats as they were isn't a change" {
  line = each("moor a c2 0", "moor a c2", "beat a 0", "mend b", "hint", "look", "lakes", "lake 1")
  expect game_after("moor a c2 0, {line}, undo").round().boats == [none, none]
  expect game_after("clear, undo") fails Objection.nothing_to_undo
}

test "each lake remembers its own latest 100 changes" {
  changes = List.filled_by(101, number => "moor a d2 {number % 6}").join(", ")
  undos = List<Text>.filled(100, "undo").join(", ")
  script = "{changes}, next, {changes}, {undos}, lake 1, {undos}"
  expect game_after(script).rounds[..2].all(round => round.boats == [boat("d2", 0), none])
  expect game_after("{script}, undo") fails Objection.nothing_to_undo
}

test "a lake stays won when its winning move is taken back, and its hints stay free" {
  game = game_after("hint, moor a c2 0, moor b d2 3, undo, hint")
  expect game.round().boats == [boat("c2", 0), none]
  expect game.won[0] and game.hints[0] == Hints { step: 1, count: 1 }
}

test "commands that don't suit this lake are refused" {
  expect game_after(each("moor c c2", "beat c 0", "lift c", "mend c")) fails Objection.not_singing
  expect game_after(each("beat b 0", "lift b")) fails Objection.ashore(1)
  expect game_after("moor a c2 {each(-1, 8, 25)}") fails Refusal.no_such_beat
  expect game_after("lake {each(-1, 0, 9)}") fails Objection.no_such_lake
  expect game_after("lake 8, next") fails Objection.no_next_lake
}
