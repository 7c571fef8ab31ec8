// Takes the game's advice at its word, as a player would. The model is only asked which voices
// agree, and not what should be printed, so these tests don't share a mistake in that rule.
import random
import ./lakes
import ./model { Advice, Model, Request, Voice, singer_names, square }
import ./play { said }
import ./trial { Trial }

// On any lake, each singer stays ashore or joins some of the others.
fn Trial.midway(seed: u64) -> Trial {
  var rng = random.new(seed), trial = Trial()
  _ = trial.answer(:lake(1 + rng.below(lakes.all.size)))
  for singer in 0..trial.sitting.here().voices.size {
    if rng.below(6) == 0 { continue }
    _ = trial.answer(trial.joining_move(edit rng, singer, ignore_one_in: 3))
  }

  trial
}

// The boats once the player has typed each move that `hint` gives.
fn Trial.hinted_win(self) -> Model {
  var game = copy @game
  for _ in @sitting.here().voices {
    for _ in 0..3 {
      lines = said(edit game, "hint")
      if lines[lines.size - 1].strip_prefix("Type `moor") is some(rest) {
        _ = said(edit game, "moor" + rest.trim_suffix("`."))
      }
    }
  }

  voices = game.round().boats.map(entry => entry.map(boat => Voice {
    column: boat.spot.column,
    row: boat.spot.row,
    start: boat.start,
  }))

  Model { lake: game.round().lake, voices }
}

test "what mend says of a boat's own mooring is true of just the voices that it names" (seed: u64) {
  set_time_limit(120s)
  var trial = Trial.midway(seed)
  (model, win) = (copy trial.sitting.here(), trial.hinted_win())
  expect win.is_won()
  for singer, entry in model.voices {
    voice = entry else continue
    lines = trial.answer(:mend(singer))
    key = lines.find_where(line => line.starts_with("* works")) else continue
    sentence = lines[key + 1]
    named = model.other_singers(singer).filter(other => sentence.contains(singer_names[other]))

    // If the hints leave the boat there, it can only be ruled out by a voice that they change.
    stays = win.voices[singer] is some(end) and (end.column, end.row) == (voice.column, voice.row)
    if stays and sentence.contains("can't") {
      expect named.any(other => win.voices[other] != model.voices[other])
    }

    verdict = match model.shade(Advice { singer, group: named }, voice.column, voice.row) {
      none => "can't"
      some('*') => "already fits"
      some(_) => "on another beat"
    }

    expect sentence.contains(square(voice.column, voice.row)) and sentence.contains(verdict)
  }
}

test "a shaded mooring wins on some beat, unless mend warns about room" (seed: u64) {
  var trial = Trial.midway(seed)
  model = copy trial.sitting.here()
  for singer in 0..model.voices.size {
    lines = trial.answer(:mend(singer))
    if lines.any(line => line.contains("may leave no room")) { continue }
    wins =
      model.places(Advice { singer, group: [] }).filter(move => model.after(singer, move).is_won())
    for place in shaded(lines) { expect wins.any(move => (move.column, move.row) == place) }
  }
}

// The column and row of each square that's shaded on an answer's map.
fn shaded(lines: [Text]) -> List<(Int, Int)> {
  var squares = List<(Int, Int)>()
  for line in lines {
    row = line.first_bytes(3).trim().to_int() else continue
    for at, word in line.words().list() {
      if word == "*" or word == "+" { squares.push((at - 1, row - 1)) }
    }
  }

  squares
}

expect shaded([" 2  # * A +   Ada", "10  + #", "* works"]) == [(1, 1), (3, 1), (0, 9)]

test "mend points to hint exactly when no move of that boat would end every clash" (seed: u64) {
  var trial = Trial.midway(seed)
  model = copy trial.sitting.here()
  for singer in 0..model.voices.size {
    moves = model.places(Advice { singer, group: [] })
    is_stuck = not moves.any(move => model.after(singer, move).has_no_clash())
    expect (trial.answer(:mend(singer)).last() == "Type `hint` for a way forward.") == is_stuck
  }
}

// What `hint` would say now.
fn Trial.next_hint(self) -> List<Text> {
  var twin = copy self
  twin.answer(:hint)
}

test "after undo, hint says what it would have said just before that change" (seed: u64) {
  var rng = random.new(seed), trial = Trial()
  var promised = List.filled(2, List<List<Text>>())  // For each change on the first two lakes.
  for _ in 0..60 {
    (singer, start) = (rng.below(2), rng.below(6))
    request: Request = match rng.below(12) {
      0 => :lake(1 + rng.below(2))
      1..=3 => :undo
      4..=7 => :hint
      8 => if start < 2 { :clear } else { :lift(singer) }
      9 => :beat(singer, start)
      else => :moor(singer, 3, 1 + rng.below(2), start)
    }

    (here, boats) = (trial.game.current, copy trial.game.round().boats)
    hint = trial.next_hint()
    _ = trial.answer(request)
    if trial.game.puzzles[here].round.boats == boats { continue }
    if request is :undo {
      expect promised[here].pop() == trial.next_hint()
    } else {
      promised[here].push(hint)
    }
  }
}
