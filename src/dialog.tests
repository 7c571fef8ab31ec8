// Plays generated games, and compares what's printed with the model.
import random
import ./cast
import ./helpers { solutions }
import ./lake
import ./lakes
import ./model {
  Advice, Model, Request, Sitting, Voice, initial, listed, listener_names, singer_names, square,
}
import ./round { Singer }
import ./trial { Trial }

// The widths of columns are left to the tests that show a whole answer.
fn squeezed(line: Str) -> Text { line.words().list().join(" ") }

fn paragraphs(lines: [Text]) -> List<List<Text>> {
  lines.split_where(line => line.is_empty()).map(part => copy part)
}

fn check_scene(sitting: Sitting, lines: [Text]) {
  model = sitting.here()
  expect lines.any(line => line.contains("falls into step")) == model.is_won()
  parts = paragraphs(lines)
  check_chart(model, none, parts[0])
  if model.voices.all(voice => voice is none) {
    expect parts.size == 1
    return
  }

  check_rows(model, parts[1])
  if model.is_won() {
    check_ending(sitting, parts[2..])
  } else {
    check_complaints(model, parts[2..])
  }
}

fn check_chart(model: Model, chosen: Advice?, lines: [Text]) {
  columns = model.lake.rows[0].size
  boats = boat_table(model)
  expect lines.size == 1 + model.lake.rows.size and boats.size < lines.size
  expect lines[0]
    == "    " + List.filled_by(columns, column => copy square(column, 0)[..1]).join(" ")
  for row, line in lines[1..] {
    symbols = List.filled_by(columns, column => model.symbol(chosen, column, row))
    map = "{row + 1}  ".pad_start(4) + symbols.join(" ")
    expect line.first_bytes(map.size) == map
    expect squeezed(line[map.size..]) == (boats.get(row) else "")
  }
}

fn boat_table(model: Model) -> List<Text> {
  listeners = model.lake.listeners.size
  numbers = List.filled_by(listeners, listener => "{listener + 1}")
  var rows: List<Text> = ["Singer At Beat Delay to {numbers.join(" ")}"]
  for singer, entry in model.voices {
    name = singer_names[singer]
    if entry is some(voice) {
      delays = List.filled_by(listeners, listener => "{model.steps(voice, listener)}")
      rows.push("{name} {square(voice.column, voice.row)} {voice.start} {delays.join(" ")}")
    } else {
      rows.push("{name} ashore")
    }
  }

  rows
}

fn check_rows(model: Model, lines: [Text]) {
  expect lines.size == 1 + model.lake.listeners.size
  expect squeezed(lines[0]) == "Beat " + in_phrases(model, time => "{time}")
  for listener, line in lines[1..] {
    cells = in_phrases(model, time => match model.beginning(listener, time)[..] {
      [] => "."
      [only] => only
      [first, second] => first + second
      [first, ..] => "{first}&"
    })

    praise = if model.is_pleased(listener) { " in harmony" } else { "" }
    expect squeezed(line) == "{listener + 1} {listener_names[listener]} {cells}{praise}"
  }
}

fn in_phrases(model: Model, cell: fn(Int) -> Text) -> Text {
  cells = List.filled_by(model.length(), time => cell(time))
  cells.chunks(model.lake.tune.phrase_beats).map(phrase => phrase.join(" ")).join(" | ")
}

fn check_complaints(model: Model, parts: [List<Text>]) {
  var expected = List<Text>()
  for listener in 0..model.lake.listeners.size {
    expected += model.complaints(listener).map(fault => "{listener_names[listener]}: {fault}.")
  }

  if expected.is_empty() { expect parts.is_empty() } else { expect parts == [expected] }
}

fn check_ending(sitting: Sitting, parts: [List<Text>]) {
  expect parts.size == 3
  expect parts[0] == ["The round falls into step on every shore. As Ada begins, they hear:"]
  check_song(sitting.here(), parts[1])
  expect parts[2] == [expected_pointer(sitting)]
}

const verse = [
  "Lamplight on the water",
  "Oars are lying still",
  "Sing, and let it travel",
  "Over to the mill",
  "Round and round the hill",
]

fn check_song(model: Model, lines: [Text]) {
  listeners = model.lake.listeners.size
  expect lines.size == 1 + model.lake.tune.phrases
  expect squeezed(lines[0]) == listener_names[..listeners].join(" ")
  for phrase, line in lines[1..] {
    names = List.filled_by(listeners, listener => model.singing(listener, phrase))
    expect squeezed(line) == "{verse[phrase]} {names.join(" ")}"
  }
}

fn expected_pointer(sitting: Sitting) -> Text {
  waiting =
    List.filled_by(sitting.models.size, index => index).filter(index => not sitting.won.has(index))
  first = waiting.min() else return "Every lake has had its song. Good night!"
  if waiting.has(sitting.current + 1) { return "Type `next` to row on." }
  "Type `lake {first + 1}` for one that's still waiting for its song."
}

fn check_shading(model: Model, singer: Int, lines: [Text]) {
  name = singer_names[singer]
  chosen = model.advice(singer)
  if chosen is some(advice) and model.count_shaded(advice) > 0 {
    parts = paragraphs(lines)
    expect parts.size == 3
    expect parts[0] == expected_heading(model, advice)
    check_chart(model, advice, parts[1])
    expect parts[2] == expected_key(model, advice) + expected_warnings(model, advice)
  } else {
    expect lines == [
      "No mooring can mend {name}'s voice. Another boat has to move or change its beat.",
      "Type `hint` for a way forward.",
    ]
  }
}

fn expected_heading(model: Model, advice: Advice) -> List<Text> {
  (name, count) = (singer_names[advice.singer], model.count_shaded(advice))
  moorings = if count == 1 { "mooring" } else { "moorings" }
  outside = model.other_singers(advice.singer).filter(other => not advice.group.has(other))
  if outside.is_empty() {
    return ["{count} {moorings} could mend {name}'s voice, if the other boats stay as they are."]
  }

  [
    "The other voices disagree, so this leaves out {roll_call(outside)}.",
    "{count} {moorings} could put {name} in harmony with {roll_call(advice.group)}.",
  ]
}

fn roll_call(singers: [Int]) -> Text { listed(singers.map(singer => copy singer_names[singer])) }

fn expected_key(model: Model, advice: Advice) -> List<Text> {
  singer = advice.singer
  voice = model.voices[singer] else return ["+ works, if you find the right starting beat."]
  (name, place) = (singer_names[singer], square(voice.column, voice.row))
  staying = match model.shade(advice, voice.column, voice.row) {
    some('*') if model.other_singers(singer).is_empty() => "{name} already fits at {place}."
    none => "At {place}, {name} can't fit with {roll_call(advice.group)}."
    some('*') => "At {place}, {name} already fits with {roll_call(advice.group)}."
    some(_) => "At {place}, on another beat, {name} could fit with {roll_call(advice.group)}."
  }

  ["* works on beat {voice.start}, and + on another starting beat.", staying]
}

fn expected_warnings(model: Model, advice: Advice) -> List<Text> {
  everyone = List.filled_by(model.voices.size, singer => singer)
  rest = everyone.filter(other => other != advice.singer and not advice.group.has(other))
  if rest.is_empty() { return [] }
  var lines: List<Text> = ["A shaded mooring may leave no room for {roll_call(rest)}."]
  if rest.any(other => model.voices[other] is not none) {
    lines.push("Type `hint` for a way forward.")
  }

  lines
}

fn expected_hint(model: Model, times_asked: Int) -> List<Text> {
  if model.is_won() { return ["The round is already in step."] }
  moves = model.hinted_moves()
  (singer, voice) = moves[0]
  (name, place) = (singer_names[singer], square(voice.column, voice.row))
  kept = model.other_singers(singer).filter(other => moves.all(((moved, _)) => moved != other))
  var lines: List<Text> = [
    "This lake can be won in {moves.size} move{if moves.size > 1 { "s" } else { "" }}.",
  ]
  if not kept.is_empty() { lines.push("{roll_call(kept)} needn't change.") }
  lines.push("Begin with {name}.")

  stays = model.voices[singer] is some(was) and square(was.column, was.row) == place
  advice = if stays {
    "{name} should stay at {place}, on another beat."
  } else {
    "{name} should go to {place}."
  }

  match times_asked {
    1 => lines + ["Type `hint` again for more."]
    2 => lines + [advice, "Type `hint` again for more."]
    else => lines + [advice, "Type `moor {initial(singer).lower_ascii()} {place} {voice.start}`."]
  }
}

fn check_introduction(sitting: Sitting, lines: [Text]) {
  model = sitting.here()
  tune = model.lake.tune
  expect lines == [
    "Lake {sitting.current + 1} of {sitting.models.size}: {model.lake.name}",
    "The tune has {tune.phrases} phrases of {tune.phrase_beats} beats, so it repeats every {model.length()}.",
    model.lake.advice,
    "",
  ]
}

fn check_lake_list(sitting: Sitting, lines: [Text]) {
  expect lines.size == sitting.models.size
  for index, model in sitting.models {
    marker = if index == sitting.current { ">" } else { " " }
    expect lines[index].starts_with("{marker} {index + 1} {model.lake.name} ")
    expect lines[index].contains(
      " {model.voices.size} singers, {model.lake.listeners.size} listener"
    )

    count = sitting.counted.count(other => other == index)
    var notes = List<Text>()
    if sitting.won.has(index) { notes.push("won") }
    if count > 0 {
      notes.push(if count == 1 { "1 hint" } else { "{count} hints" })
    }

    expect lines[index].split_text(", ").list()[2..].join(", ") == notes.join(" with ")
  }
}

// Types a request, and checks the answer to it.
fn Trial.ask(edit self, request: Request) {
  objections = @sitting.objections(request)
  lines = @answer(request)
  expect lines.all(line => line.size <= 80)
  if not objections.is_empty() {
    expect lines.size == 1 and objections.has(lines[0])
    return
  }

  match request {
    :moor(_, _, _, _) | :beat(_, _) | :lift(_) | :clear | :undo => check_scene(@sitting, lines)
    :mend(singer) => check_shading(@sitting.here(), singer, lines)
    :hint => expect lines == expected_hint(@sitting.here(), @sitting.times_asked())
    :lakes => check_lake_list(@sitting, lines)
    :look | :lake(_) | :next => {
      check_introduction(@sitting, lines[..4])
      check_scene(@sitting, lines[4..])
    }
  }
}

type Nudge = Int where -3 <= it <= 3
type LakeNumber = Int where -1 <= it <= 10

// Moves are measured from where a boat is, or from its place in the known win if it's ashore.
type Step =
  | move(across: Nudge, down: Nudge, later: Nudge)
  | shift(later: Nudge)
  | move_without_beat(across: Nudge, down: Nudge)
  | beat(later: Nudge)
  | skip_phrases(Nudge)
  | lift
  | restore
  | restore_all
  | clear
  | undo
  | lake(LakeNumber)
  | next
  | name_a_stranger
  | hint
  | follow_hint

// A singer's place in the known way to win this lake.
fn Trial.home(self, singer: Size) -> Voice {
  boat = solutions[@sitting.current][singer]
  Voice { column: boat.spot.column, row: boat.spot.row, start: boat.start }
}

fn Trial.restore(edit self, singer: Size) {
  home = @home(singer)
  @ask(:moor(singer, home.column, home.row, home.start))
}

fn Trial.restore_all(edit self) {
  for singer in 0..@sitting.here().voices.size { @restore(singer) }
}

// Asks for all three steps, and makes the move.
fn Trial.follow_hint(edit self) {
  for _ in 0..3 { @ask(:hint) }
  if @sitting.here().hinted_moves().first() is some((singer, voice)) {
    @ask(:moor(singer, voice.column, voice.row, voice.start))
  }
}

// Takes a step, and then looks at all that it may have changed.
fn Trial.play(edit self, who: Singer, step: Step) {
  model = @sitting.here()
  singer = who % model.voices.size
  from = model.voices[singer] else @home(singer)
  match step {
    :move(across, down, later) =>
      @ask(:moor(singer, from.column + across, from.row + down, from.start + later))
    :shift(later) => @ask(:moor(singer, from.column, from.row, from.start + later))
    :move_without_beat(across, down) =>
      @ask(:moor(singer, from.column + across, from.row + down, none))
    :beat(later) => @ask(:beat(singer, from.start + later))
    :skip_phrases(count) => {
      start = from.start + count * model.lake.tune.phrase_beats
      @ask(:beat(singer, start.floor_mod(model.length())))
    }
    :lift => @ask(:lift(singer))
    :restore => @restore(singer)
    :restore_all => @restore_all()
    :clear => @ask(:clear)
    :undo => @ask(:undo)
    :lake(number) => @ask(:lake(number))
    :next => @ask(:next)
    :hint => @ask(:hint)
    :follow_hint => @follow_hint()
    :name_a_stranger => if who >= model.voices.size {
      @ask(:moor(who, from.column, from.row, 0))
      @ask(:beat(who, 0))
      @ask(:lift(who))
      @ask(:mend(who))
    }
  }

  @ask(:mend(who % @sitting.here().voices.size))
  @ask(:lakes)
  @ask(:look)
}

// The steps stray from a win and return to it, since boats that are moored at random seldom agree.
test "what's printed matches the model" (pick: u8, steps: List<(Singer, Step)>) {
  set_time_limit(120s)
  index = Int(pick) % lakes.all.size
  var trial = Trial()
  trial.ask(:lake(index + 1))
  for singer in 0..solutions[index].size { trial.play(singer, :restore) }
  for (who, step) in steps { trial.play(who, step) }

  trial.unwind()
}

// Checks that each lake is as it was left, and then undoes once more than it remembers.
fn Trial.unwind(edit self) {
  for index in 0..lakes.all.size {
    @ask(:lake(index + 1))
    for _ in 0..=@sitting.diary.count(note => note.lake == index) { @ask(:undo) }
  }

  @ask(:lakes)
}

// Generated games are too short to fill a lake's memory.
test "a long sitting on two lakes is taken back as the model says" {
  var rng = random.new(each(u64(1), 2, 3)), trial = Trial()
  for _ in 0..1000 {
    singer = rng.below(2)
    (home, start) = (trial.home(singer), rng.below(7))
    trial.ask(match rng.below(12) {
      0 => :lake(1 + rng.below(2))
      1 | 2 => :undo
      3 => :clear
      4 => :lift(singer)
      5 | 6 => :beat(singer, start)
      else => :moor(singer, home.column, home.row, start)
    })
  }

  expect trial.sitting.diary.size > 190
  trial.unwind()
}

test "boats that are scattered far from any win are reported as the model says" (seed: u64) {
  var rng = random.new(seed), trial = Trial()
  trial.ask(:lake(1 + rng.below(lakes.all.size)))
  model = copy trial.sitting.here()
  water = model.lake.squares().filter(spot => model.lake.ground_at(spot) == :water)
  for singer in 0..model.voices.size {
    spot = water[rng.below(water.size)]
    trial.ask(:moor(singer, spot.column, spot.row, rng.below(model.length())))
    trial.ask(:mend(rng.below(model.voices.size)))
  }

  trial.ask(:hint)
}

// Scattered boats seldom form a group of more than one, so here each boat joins some of the others.
test "boats that agree in rival groups are mended as the model says" (seed: u64) {
  var rng = random.new(seed), trial = Trial()
  trial.ask(:lake([5, 7, 8][rng.below(3)]))  // These have four singers or more.
  singers = trial.sitting.here().voices.size
  for singer in 0..singers {
    trial.ask(trial.joining_move(edit rng, singer, ignore_one_in: 2))
  }

  for singer in 0..singers { trial.ask(:mend(singer)) }
  trial.ask(:hint)
}

test "following the hints wins each lake" {
  index = each(0..lakes.all.size)
  var trial = Trial()
  trial.ask(:lake(index + 1))
  for _ in solutions[index] { trial.play(0, :follow_hint) }
  expect trial.game.puzzles[index].was_won
}

// Generated games are seldom long enough to win more than a few lakes.
test "the lakes can be won from any one onward or backward, and stay marked once they're cleared" {
  count = lakes.all.size
  (first, direction) = (each(0..count), each(1, -1))
  var trial = Trial()
  for visit in 0..count {
    trial.play(0, :lake((first + visit * direction).floor_mod(count) + 1))
    trial.play(0, :restore_all)
    trial.play(0, :clear)
  }

  expect trial.game.puzzles.all(puzzle => puzzle.was_won)
}

test "each voice of each win is tried on every beat, and on the one past each end" {
  index = each(0..lakes.all.size)
  var trial = Trial()
  trial.ask(:lake(index + 1))
  for singer in 0..solutions[index].size {
    trial.restore_all()
    for start in -1..=trial.sitting.here().length() {
      trial.ask(:beat(singer, start))
      trial.ask(:mend(singer))
    }
  }
}

type Word = singer(Singer) | square(lake.Spot) | number(Int) | other(Text)

test "any line is answered, in lines that fit a terminal" (lines: List<(Verb, List<Word>)>) {
  var game = Game()
  for (verb, words) in lines {
    operands = words.map(word => match word {
      :singer(singer) => copy cast.letter(singer)
      :square(spot) => spot.name()
      :number(number) => "{number}"
      :other(text) => text
    })

    // main refuses a longer line, and is proved never to pass one to `respond`.
    typed = "{verb.name} {operands.join(" ")}"
    if respond(edit game, typed.first_bytes(command.max_line_bytes)) is :say(answer) {
      expect answer.join("\n").lines().all(line => line.size <= 80)
    }
  }
}
