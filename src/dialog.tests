// Plays generated games, and compares what's printed with the model.
import ./helpers { solutions }
import ./lake
import ./lakes
import ./model { Model, Voice }

fn said(edit game: Game, line: Str) -> List<Text> {
  :say(lines) = respond(edit game, line) else panic("no answer")
  lines
}

fn check_scene(model: Model, lines: [Text]) {
  expect lines.all(line => line.size <= 80)
  expect lines.any(line => line.contains("falls into step")) == model.is_won()
  heading = lines.find_where(line => line.starts_with("Beat"))
  expect (heading is none) == model.voices.all(voice => voice is none)
  top = heading else return
  for listener in 0..model.lake.listeners.size {
    cells = lines[top + 1 + listener][10..].words().filter(word => word != "|")
    for time in 0..model.length() {
      var letters = ""
      for singer, entry in model.voices {
        if entry is some(voice) and model.position(voice, listener, time) == 0 {
          letters.push("ABCDE"[singer])
        }
      }

      if letters.size > 2 { letters = "{letters[..1]}&" }
      expect cells[time] == if letters.is_empty() { "." } else { letters[..] }
    }
  }
}

fn check_shading(model: Model, singer: Int, lines: [Text]) {
  expect lines.all(line => line.size <= 80)
  var count = 0
  for row, grounds in model.lake.rows {
    for column in 0..grounds.size {
      expected = model.shade(singer, column, row)
      if expected is not none { count += 1 }
      if lines.size == 1 { continue }  // No map is drawn if nothing is shaded.
      symbol = lines[3 + row][4 + 2 * column]
      if symbol == "ABCDE"[singer] { continue }
      expect expected == if symbol is '*' | '+' { symbol } else { none }
    }
  }

  expect lines[0].starts_with(if count == 0 { "No mooring" } else { "{count} mooring" })
}

type Nudge = Int where -3 <= it <= 3

type Step =
  | move(Singer, Nudge, Nudge, Nudge)
  | shift(Singer, Nudge)
  | lift(Singer)
  | restore(Singer)

// The steps stray from a win and return to it, since boats that are moored at random seldom agree.
test "what's printed matches the model" (pick: u8, steps: List<Step>) {
  index = Int(pick) % lakes.all.size
  solution = solutions[index].map(boat => {
    Voice { column: boat.spot.column, row: boat.spot.row, start: boat.start }
  })

  var model = Model { lake: lakes.all[index], voices: solution.map(_ => none) }, game = Game()
  _ = said(edit game, "lake {index + 1}")
  for step in List<Step>.filled_by(solution.size, singer => :restore(singer)) + steps {
    (who, target): (Singer, Voice?) = match step {
      :restore(who) => (who, some(solution[who % solution.size]))
      :lift(who) => (who, none)
      :shift(who, later) => {
        from = model.voices[who % solution.size] else solution[who % solution.size]
        (who, some(Voice { ..from, start: from.start + later }))
      }
      :move(who, across, down, later) => {
        from = model.voices[who % solution.size] else solution[who % solution.size]
        to = Voice { column: from.column + across, row: from.row + down, start: from.start + later }
        (who, some(to))
      }
    }

    singer = who % solution.size
    letter = "abcde"[singer..singer + 1]
    if target is some(voice) {
      square = "{Char(u8(Int('a') + voice.column))}{voice.row + 1}"
      _ = said(edit game, "moor {letter} {square} {voice.start}")
      if model.allows(singer, voice) { model.voices[singer] = voice }
    } else {
      _ = said(edit game, "lift {letter}")
      model.voices[singer] = none
    }

    check_scene(model, said(edit game, "look"))
    check_shading(model, singer, said(edit game, "mend {letter}"))
  }
}

type Word = singer(Singer) | square(lake.Spot) | number(Int) | other(Text)

test "any line is answered, in lines that fit a terminal" (lines: List<(Verb, List<Word>)>) {
  var game = Game()
  for (verb, words) in lines {
    operands = words.map(word => match word {
      :singer(singer) => copy cast.letter(singer)
      :square(spot) => spot.name()
      :number(number) => "{number}"
      :other(text) => text
    })

    if respond(edit game, "{verb.name} {operands.join(" ")}") is :say(answer) {
      expect answer.join("\n").lines().all(line => line.size <= 80)
    }
  }
}
