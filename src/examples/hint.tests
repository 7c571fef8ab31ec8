// Sittings in which the player asks for hints.
import server/scenarios
import ../answers/hint
import ../helpers { puddle }
import ../hints { Hints }
import ../play { game_after, last_answer, play, winning }
import ../round { Round }

with scenarios

// The answers to `hint`, and the rows of `lakes` that have a win or a count.
fn hints_given(script: Str) -> Text {
  var answers = List<Text>()
  for turn in play(script) {
    if turn.line.lower_ascii().starts_with("hint") { answers.push(turn.answer) }
    if turn.line == "lakes" {
      answers.push(turn.answer.lines().filter(row => row.count(",") > 1).join("\n"))
    }
  }

  answers.join("\n\n")
}

test "a hint comes in three steps, and the third is repeated" {
  moves = "lake 5, moor a h5 7, moor b c5 3, moor c i6 11, moor d i7 6"
  opening = "This lake can be won in 2 moves.\nBen and Cleo needn't change.\nBegin with Dev.\n"
  (place, more) = ("Dev should stay at i7, on another beat.\n", "Type `hint` again for more.")
  expect last_answer("{moves}, hint") == opening + more
  expect last_answer("{moves}, hint, hint") == opening + place + more
  for asked in 3..=5 {
    expect last_answer(moves + ", hint".repeat(asked)) == opening + place + "Type `moor d i7 4`."
  }

  expect last_answer("{moves}, hint, hint, hint, look") == last_answer("{moves}, look")
  expect last_answer("{winning(5)}, hint") == "The round is already in step."
}

test "the list of lakes gives each one's count of hints" {
  moves = "hint, {winning(1)}, next, hint, hint, {winning(2)}, {winning(3)}"
  expect last_answer("{moves}, next, hint, next, hint, hint, lakes").starts_with("""
      1 The Millpond    2 singers, 1 listener, won with 1 hint
      2 Two Banks       2 singers, 2 listeners, won with 2 hints
      3 Evening Water   3 singers, 2 listeners, won
      4 The Island      3 singers, 3 listeners, 1 hint
    > 5 The Horseshoe   4 singers, 4 listeners, 2 hints
      6 The Reed Beds   3 singers, 3 listeners

    """)
}

test "each step of a hint is counted once" {
  asked = each(0..=5)
  shown = min(asked, 3)
  expect game_after("look" + ", hint".repeat(asked)).puzzles[0].hints
    == Hints { step: shown, count: u64(shown) }
}

test "a hint starts again when the boats change, even if they're put back, and keeps its count" {
  change = each("moor a d2", "beat a 1", "lift a", "clear", "moor b d2")
  game = game_after("moor a c2 0, hint, hint, {change}, moor a c2 0, hint")
  expect game.puzzles[0].hints == Hints { step: 1, count: 3 }
}

test "a hint goes on after a line that leaves the boats alone, or a visit to another lake" {
  second = Hints { step: 2, count: 2 }
  line = each("moor a c2 0", "moor a c2", "beat a 0", "mend b", "look", "lakes", "help", "lake 1")
  expect game_after("moor a c2 0, hint, {line}, hint").puzzles[0].hints == second
  expect game_after("hint, clear, hint").puzzles[0].hints == second
  game = game_after("hint, next, moor a d2, hint, lake 1, hint")
  expect game.puzzles[..3].map(puzzle => puzzle.hints)
    == [second, Hints { step: 1, count: 1 }, Hints {}]
}

test "hints after a lake's first win are free" {
  game = game_after("hint, moor a c2 0, moor b d2 3, hint, clear, hint, hint")
  expect game.puzzles[0].hints == Hints { step: 2, count: 1 }
}

test "on an empty lake nobody is kept, and repeating the third step isn't counted" {
  script = "lake 7, hint, hint, hint, hint, lakes, look"
  expect hints_given(script) == """
    This lake can be won in 4 moves.
    Begin with Ada.
    Type `hint` again for more.

    This lake can be won in 4 moves.
    Begin with Ada.
    Ada should go to d2.
    Type `hint` again for more.

    This lake can be won in 4 moves.
    Begin with Ada.
    Ada should go to d2.
    Type `moor a d2 0`.

    This lake can be won in 4 moves.
    Begin with Ada.
    Ada should go to d2.
    Type `moor a d2 0`.

    > 7 Five Lanterns   4 singers, 5 listeners, 3 hints
    """
}

test "a hint finds a way forward when two boats agree but leave no room" {
  script = """
    lake 4, moor a c2 0, moor b f2 0, mend c, hint, hint, hint, moor a b4 0, hint, moor b e6 0,
    hint, lakes
    """
  expect hints_given(script) == """
    This lake can be won in 3 moves.
    Begin with Ada.
    Type `hint` again for more.

    This lake can be won in 3 moves.
    Begin with Ada.
    Ada should go to b4.
    Type `hint` again for more.

    This lake can be won in 3 moves.
    Begin with Ada.
    Ada should go to b4.
    Type `moor a b4 0`.

    This lake can be won in 2 moves.
    Ada needn't change.
    Begin with Ben.
    Type `hint` again for more.

    This lake can be won in 1 move.
    Ada and Ben needn't change.
    Begin with Cleo.
    Type `hint` again for more.

    > 4 The Island      3 singers, 3 listeners, 5 hints
    """
}

test "the hints lead to a win, beginning with a change of beat" {
  script = """
    lake 6, moor a e4 3, moor b g3 7, moor c l3 9, hint, hint, hint, moor b g3 9, hint, hint,
    hint, moor a b3 9, hint, lakes
    """
  expect hints_given(script) == """
    This lake can be won in 2 moves.
    Cleo needn't change.
    Begin with Ben.
    Type `hint` again for more.

    This lake can be won in 2 moves.
    Cleo needn't change.
    Begin with Ben.
    Ben should stay at g3, on another beat.
    Type `hint` again for more.

    This lake can be won in 2 moves.
    Cleo needn't change.
    Begin with Ben.
    Ben should stay at g3, on another beat.
    Type `moor b g3 9`.

    This lake can be won in 1 move.
    Ben and Cleo needn't change.
    Begin with Ada.
    Type `hint` again for more.

    This lake can be won in 1 move.
    Ben and Cleo needn't change.
    Begin with Ada.
    Ada should go to b3.
    Type `hint` again for more.

    This lake can be won in 1 move.
    Ben and Cleo needn't change.
    Begin with Ada.
    Ada should go to b3.
    Type `moor a b3 9`.

    The round is already in step.

    > 6 The Reed Beds   3 singers, 3 listeners, won with 6 hints
    """
}

test "only a change to a lake's own boats starts its hint again" {
  script = """
    lake 7, moor c d2 5, moor d k4 1, hint, look, mend a, moor a a1 0, beat c 5, lake 2, hint,
    lake 7, hint, beat c 6, beat c 5, hint, lakes
    """
  expect hints_given(script) == """
    This lake can be won in 3 moves.
    Cleo needn't change.
    Begin with Dev.
    Type `hint` again for more.

    This lake can be won in 2 moves.
    Begin with Ada.
    Type `hint` again for more.

    This lake can be won in 3 moves.
    Cleo needn't change.
    Begin with Dev.
    Dev should go to f2.
    Type `hint` again for more.

    This lake can be won in 3 moves.
    Cleo needn't change.
    Begin with Dev.
    Type `hint` again for more.

      2 Two Banks       2 singers, 2 listeners, 1 hint
    > 7 Five Lanterns   4 singers, 5 listeners, 3 hints
    """
}

test "clear keeps the count, and hints are free after a win" {
  script = """
    hint, moor a c2 0, clear, hint, moor a c2 0, moor b c4 4, hint, lift a, hint, hint, lake 2,
    moor a d2 0, moor b d3 4, clear, hint, lakes
    """
  expect hints_given(script) == """
    This lake can be won in 2 moves.
    Begin with Ada.
    Type `hint` again for more.

    This lake can be won in 2 moves.
    Begin with Ada.
    Type `hint` again for more.

    The round is already in step.

    This lake can be won in 1 move.
    Ben needn't change.
    Begin with Ada.
    Type `hint` again for more.

    This lake can be won in 1 move.
    Ben needn't change.
    Begin with Ada.
    Ada should go to c2.
    Type `hint` again for more.

    This lake can be won in 2 moves.
    Begin with Ada.
    Type `hint` again for more.

      1 The Millpond    2 singers, 1 listener, won with 2 hints
    > 2 Two Banks       2 singers, 2 listeners, won
    """
}

test "the hints win the largest lake, and leave two boats alone" {
  script = """
    lake 8, moor a n4 5, moor b g9 0, moor c h4 2, moor d m5 4, moor e e2 0, hint, hint, hint,
    moor a g6 0, hint, hint, hint, moor c j6 9, hint, hint, hint, moor e m8 13, lakes
    """
  expect hints_given(script) == """
    This lake can be won in 3 moves.
    Ben and Dev needn't change.
    Begin with Ada.
    Type `hint` again for more.

    This lake can be won in 3 moves.
    Ben and Dev needn't change.
    Begin with Ada.
    Ada should go to g6.
    Type `hint` again for more.

    This lake can be won in 3 moves.
    Ben and Dev needn't change.
    Begin with Ada.
    Ada should go to g6.
    Type `moor a g6 0`.

    This lake can be won in 2 moves.
    Ada, Ben and Dev needn't change.
    Begin with Cleo.
    Type `hint` again for more.

    This lake can be won in 2 moves.
    Ada, Ben and Dev needn't change.
    Begin with Cleo.
    Cleo should go to j6.
    Type `hint` again for more.

    This lake can be won in 2 moves.
    Ada, Ben and Dev needn't change.
    Begin with Cleo.
    Cleo should go to j6.
    Type `moor c j6 9`.

    This lake can be won in 1 move.
    Ada, Ben, Cleo and Dev needn't change.
    Begin with Eli.
    Type `hint` again for more.

    This lake can be won in 1 move.
    Ada, Ben, Cleo and Dev needn't change.
    Begin with Eli.
    Eli should go to m8.
    Type `hint` again for more.

    This lake can be won in 1 move.
    Ada, Ben, Cleo and Dev needn't change.
    Begin with Eli.
    Eli should go to m8.
    Type `moor e m8 13`.

    > 8 The Great Mere  5 singers, 5 listeners, won with 9 hints
    """
}

test "hint with anything after it isn't a hint" {
  script = "help, hint a, HINT, lakes"
  expect hints_given(script) == """
    Type `hint` to get a hint, and again for more of it.

    This lake can be won in 2 moves.
    Begin with Ada.
    Type `hint` again for more.

    > 1 The Millpond    2 singers, 1 listener, 1 hint
    """
}

test "undo puts a hint's step back, and keeps its count" {
  expect game_after("hint, hint, moor a c2 0, hint, undo").puzzles[0].hints
    == Hints { step: 2, count: 3 }
}

test "after undo, a hint that was given in full is repeated for free" {
  script = "hint, hint, hint, moor a d3 0, undo, hint, hint, hint, lakes"
  expect hints_given(script) == """
    This lake can be won in 2 moves.
    Begin with Ada.
    Type `hint` again for more.

    This lake can be won in 2 moves.
    Begin with Ada.
    Ada should go to c2.
    Type `hint` again for more.

    This lake can be won in 2 moves.
    Begin with Ada.
    Ada should go to c2.
    Type `moor a c2 0`.

    This lake can be won in 2 moves.
    Begin with Ada.
    Ada should go to c2.
    Type `moor a c2 0`.

    This lake can be won in 2 moves.
    Begin with Ada.
    Ada should go to c2.
    Type `moor a c2 0`.

    This lake can be won in 2 moves.
    Begin with Ada.
    Ada should go to c2.
    Type `moor a c2 0`.

    > 1 The Millpond    2 singers, 1 listener, 3 hints
    """
}

test "undo puts back each earlier step of this lake's hint, and the next is counted" {
  script = """
    lake 2, hint, moor a d2 0, hint, hint, moor b e3 4, hint, lake 3, hint, lake 2, undo, hint,
    undo, hint, lakes
    """
  expect hints_given(script) == """
    This lake can be won in 2 moves.
    Begin with Ada.
    Type `hint` again for more.

    This lake can be won in 1 move.
    Ada needn't change.
    Begin with Ben.
    Type `hint` again for more.

    This lake can be won in 1 move.
    Ada needn't change.
    Begin with Ben.
    Ben should go to d3.
    Type `hint` again for more.

    This lake can be won in 1 move.
    Ben needn't change.
    Begin with Ada.
    Type `hint` again for more.

    This lake can be won in 3 moves.
    Begin with Ada.
    Type `hint` again for more.

    This lake can be won in 1 move.
    Ada needn't change.
    Begin with Ben.
    Ben should go to d3.
    Type `moor b d3 4`.

    This lake can be won in 2 moves.
    Begin with Ada.
    Ada should go to d2.
    Type `hint` again for more.

    > 2 Two Banks       2 singers, 2 listeners, 6 hints
      3 Evening Water   3 singers, 2 listeners, 1 hint
    """
}

test "putting the boats back by hand starts the hint again, until that's undone" {
  script = "hint, hint, moor a d3 0, lift a, hint, undo, hint, undo, hint, undo, hint, lakes"
  expect hints_given(script) == """
    This lake can be won in 2 moves.
    Begin with Ada.
    Type `hint` again for more.

    This lake can be won in 2 moves.
    Begin with Ada.
    Ada should go to c2.
    Type `hint` again for more.

    This lake can be won in 2 moves.
    Begin with Ada.
    Type `hint` again for more.

    This lake can be won in 1 move.
    Ada needn't change.
    Begin with Ben.
    Type `hint` again for more.

    This lake can be won in 2 moves.
    Begin with Ada.
    Ada should go to c2.
    Type `moor a c2 0`.

    This lake can be won in 2 moves.
    Begin with Ada.
    Ada should go to c2.
    Type `moor a c2 0`.

    > 1 The Millpond    2 singers, 1 listener, 5 hints
    """
}

// None of the game's own lakes gets this answer.
expect hint.answer(Round(puddle()), 1) == ["This lake can't be won."]
