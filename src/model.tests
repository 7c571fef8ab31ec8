// A slow, plain model of the game, which listens to the song and uses none of the game's rules.
import ./lake { Lake }
import ./lakes

pub const singer_names = ["Ada", "Ben", "Cleo", "Dev", "Eli"]
pub const listener_names = ["Miller", "Angler", "Shepherd", "Hermit", "Heron"]

pub data Voice { column: Int, row: Int, start: Int }

// The boats on one lake.
pub data Model { lake: Lake, voices: List<Voice?> }

// How far into the song a voice has got, for a listener at some time.
fn Model.position(self, voice: Voice, listener: Size, time: Int) -> Int {
  shore = @lake.listeners[listener]
  var position = time - voice.start - (voice.column - shore.column).abs()
  position -= (voice.row - shore.row).abs()
  while position < 0 { position += @length() }
  position
}

pub fn Model.length(self) -> Int { @lake.tune.phrases * @lake.tune.phrase_beats }

// Everyone hears the two voices at the same point of two different phrases.
fn Model.agree(self, one: Voice, other: Voice) -> Bool {
  phrase = @lake.tune.phrase_beats
  for listener in 0..@lake.listeners.size {
    (a, b) = (@position(one, listener, 0), @position(other, listener, 0))
    if a % phrase != b % phrase or a / phrase == b / phrase { return false }
  }

  true
}

fn Model.allows(self, singer: Int, voice: Voice) -> Bool {
  if @lake.rows.get(voice.row)?.get(voice.column) != :water { return false }
  0 <= voice.start < @length()
    and @others(singer).all(other => (other.column, other.row) != (voice.column, voice.row))
}

fn Model.others(self, singer: Int) -> List<Voice> {
  (@voices[..singer] + @voices[singer + 1..]).filter_map(voice => voice)
}

fn Model.fits(self, singer: Int, voice: Voice) -> Bool {
  @allows(singer, voice) and @others(singer).all(other => @agree(voice, other))
}

pub fn Model.is_won(self) -> Bool {
  for singer, voice in @voices {
    if not @fits(singer, voice else return false) { return false }
  }

  true
}

pub fn Model.has_no_clash(self) -> Bool { @all_agree(@moored().map(((singer, _)) => singer)) }

// The voice that `mend` is asked about, and the singers that it shades against.
pub data Advice { singer: Int, group: List<Int> }

fn Model.voice(self, singer: Int) -> Voice { @voices[singer] else panic("ashore") }

pub fn Model.other_singers(self, singer: Int) -> List<Int> {
  @moored().map(((other, _)) => other).filter(other => other != singer)
}

fn Model.all_agree(self, group: [Int]) -> Bool {
  group.all(one => group.all(other => one == other or @agree(@voice(one), @voice(other))))
}

fn Model.joins(self, advice: Advice, voice: Voice) -> Bool {
  @allows(advice.singer, voice) and advice.group.all(other => @agree(voice, @voice(other)))
}

// The ways to pick some of the singers, in alphabetical order.
fn picks(singers: [Int], count: Int) -> List<List<Int>> {
  if count == 0 { return [[]] }
  var found = List<List<Int>>()
  for at, first in singers {
    for rest in picks(singers[at + 1..], count - 1) { found.push([first] + rest) }
  }

  found
}

// Returns none if the others disagree, and there's no group among them.
pub fn Model.advice(self, singer: Int) -> Advice? {
  others = @other_singers(singer)
  if @all_agree(others) { return Advice { singer, group: others } }
  for size in reverse 1..others.size {
    tied = picks(others, size)
      .map(group => Advice { singer, group })
      .filter(advice => @all_agree(advice.group) and @count_shaded(advice) > 0)
    for advice in tied {
      if @voices[singer] is some(voice) and @joins(advice, voice) { return advice }
    }

    if not tied.is_empty() { return tied[0] }
  }

  none
}

// Every mooring and beat from which the voice would agree with the group.
pub fn Model.places(self, advice: Advice) -> List<Voice> {
  var voices = List<Voice>()
  for row, grounds in @lake.rows {
    for column in 0..grounds.size {
      for start in 0..@length() { voices.push(Voice { column, row, start }) }
    }
  }

  voices.filter(voice => @joins(advice, voice))
}

pub fn Model.count_shaded(self, advice: Advice) -> Int {
  var count = 0
  for row, grounds in @lake.rows {
    for column in 0..grounds.size {
      if @shade(advice, column, row) is not none { count += 1 }
    }
  }

  count
}

// The shade that the map should show at a square, unless a boat covers it.
pub fn Model.shade(self, advice: Advice, column: Int, row: Int) -> u8? {
  own = @voices[advice.singer]
  if own is some(voice) and @joins(advice, Voice { column, row, start: voice.start }) { return '*' }
  for start in 0..@length() {
    if @joins(advice, Voice { column, row, start }) { return '+' }
  }

  none
}

// What the map shows at a square, with the shading for a chosen singer.
pub fn Model.symbol(self, chosen: Advice?, column: Int, row: Int) -> Text {
  if @owner(column, row) is some(singer) { return initial(singer) }
  if chosen is some(advice) and @shade(advice, column, row) is some(shade) {
    return "{Char(shade)}"
  }

  for listener, shore in @lake.listeners {
    if (shore.column, shore.row) == (column, row) { return "{listener + 1}" }
  }

  match @lake.rows[row][column] {
    :water => "."
    :reeds => ","
    :land => "#"
  }
}

// Whether that many more voices could be chosen from the places, to agree with these and each
// other.
fn Model.has_room(self, voices: [Voice], places: [Voice], more: Int) -> Bool {
  if more == 0 { return true }
  open = places.filter(place => voices.all(voice => {
    (voice.column, voice.row) != (place.column, place.row) and @agree(voice, place)
  }))

  for at, place in open {
    if @has_room([place], open[at + 1..], more - 1) { return true }
  }

  false
}

fn Model.all_places(self) -> List<Voice> {
  Model { lake: @lake, voices: [none] }.places(Advice { singer: 0, group: [] })
}

// Whether some win has these singers just as they are.
fn Model.can_keep(self, group: [Int]) -> Bool {
  @all_agree(group)
    and @has_room(group.map(singer => @voice(singer)), @all_places(), @voices.size - group.size)
}

// The largest groups that some win keeps. Each other singer has to make one move, as the search
// through all moves in planning.tests bears out.
fn Model.keepable(self) -> List<List<Int>> {
  singers = @moored().map(((singer, _)) => singer)
  for size in reverse 0..=singers.size {
    groups = picks(singers, size).filter(group => @can_keep(group))
    if not groups.is_empty() { return groups }
  }

  panic("the lake can't be won")
}

pub fn Model.after(self, singer: Int, voice: Voice) -> Model {
  var next = copy self
  next.voices[singer] = voice
  next
}

type Change = beat_only | elsewhere | from_shore

fn Model.change(self, singer: Int, voice: Voice) -> Change {
  was = @voices[singer] else return :from_shore
  if (was.column, was.row) == (voice.column, voice.row) { :beat_only } else { :elsewhere }
}

// Tries the moves in the order that hints prefer, until one lets a win keep one more singer.
fn Model.hinted_move(self) -> (Int, Voice) {
  groups = @keepable()
  for change in Change.all {
    for singer in 0..@voices.size {
      for voice in @places(Advice { singer, group: [] }) {
        is_good = @change(singer, voice) == change and groups.any(group => {
          not group.has(singer)
            and @joins(Advice { singer, group }, voice)
            and @after(singer, voice).can_keep(group + [singer])
        })

        if is_good { return (singer, voice) }
      }
    }
  }

  panic("no move is good")
}

pub fn Model.hinted_moves(self) -> List<(Int, Voice)> {
  if @is_won() { return [] }
  (singer, voice) = @hinted_move()
  [(singer, voice)] + @after(singer, voice).hinted_moves()
}

// Walks from a boat to a listener, as a player would with a finger on the map.
pub fn Model.steps(self, voice: Voice, listener: Size) -> Int {
  shore = @lake.listeners[listener]
  var column = voice.column, row = voice.row, steps = 0
  while column != shore.column or row != shore.row {
    if column != shore.column {
      column += (shore.column - column).sign()
    } else {
      row += (shore.row - row).sign()
    }

    steps += 1
  }

  steps
}

// The singers who are out on the lake, in order.
fn Model.moored(self) -> List<(Int, Voice)> {
  var found = List<(Int, Voice)>()
  for singer, entry in @voices {
    if entry is some(voice) { found.push((singer, voice)) }
  }

  found
}

// The initials of the singers whom a listener hears begin at some time.
pub fn Model.beginning(self, listener: Size, time: Int) -> List<Text> {
  @moored()
    .filter(((_, voice)) => @position(voice, listener, time) == 0)
    .map(((singer, _)) => copy initial(singer))
}

// In a won round, who a listener hears start a phrase at the moment when they hear Ada begin.
pub fn Model.singing(self, listener: Size, phrase: Int) -> Str {
  var time = 0
  while not @beginning(listener, time).has("A") { time += 1 }
  for (singer, voice) in @moored() {
    if @position(voice, listener, time) == phrase * @lake.tune.phrase_beats {
      return singer_names[singer]
    }
  }

  panic("nobody is on that phrase")
}

pub fn Model.is_pleased(self, listener: Size) -> Bool {
  @moored().size >= 2 and @complaints(listener).is_empty()
}

// The beats that a listener waits, from the start of one of the lead's phrases, for a voice to
// start one too.
fn Model.wait(self, listener: Size, lead: Voice, voice: Voice) -> Int {
  phrase = @lake.tune.phrase_beats
  var time = 0, waited = 0
  while @position(lead, listener, time) % phrase != 0 { time += 1 }
  while @position(voice, listener, time + waited) % phrase != 0 { waited += 1 }
  waited
}

// The first of the voices that the most others are in step with.
fn Model.lead(self, listener: Size) -> (Int, Voice)? {
  var best: (Int, Voice)? = none, most = 0
  for (singer, voice) in @moored() {
    followers = @moored().count(((_, other)) => @wait(listener, voice, other) == 0)
    if followers > most {
      best = (singer, voice)
      most = followers
    }
  }

  best
}

pub fn Model.complaints(self, listener: Size) -> List<Text> {
  (leader, lead) = @lead(listener) else return []
  var found = List<Text>(), slips = List<Text>()
  for (singer, voice) in @moored() {
    (late, early) = (@wait(listener, lead, voice), @wait(listener, voice, lead))
    if late == 0 { continue }
    slips.push("{initial(singer)} is " + if early < late { "{early} early" } else { "{late} late" })
  }

  if not slips.is_empty() { found.push("against {initial(leader)}, {listed(slips)}") }
  for time in 0..@length() {
    together = @beginning(listener, time)
    if together.size > 1 { found.push("{listed(together)} are on the same phrase") }
  }

  found
}

pub fn listed(items: [Text]) -> Text {
  match items {
    [only] => only
    [first, second] => "{first} and {second}"
    else => "{items[0]}, {listed(items[1..])}"
  }
}

// A square's name. One that's above or left of the map gets a name that the game can't read.
pub fn square(column: Int, row: Int) -> Text { "{Char(u8(Int('a') + column))}{row + 1}" }

// What a player asks for. Singers, columns and rows are counted from 0, and lakes from 1.
pub type Request =
  | moor(singer: Size, column: Int, row: Int, start: Int?)
  | beat(singer: Size, start: Int)
  | lift(singer: Size)
  | mend(singer: Size)
  | hint
  | clear
  | undo
  | look
  | lakes
  | lake(number: Int)
  | next

pub fn Request.line(self) -> Text {
  match self {
    :moor(singer, column, row, start) => {
      beat = start.map(number => " {number}") else ""
      "moor {initial(singer)} {square(column, row)}{beat}"
    }
    :beat(singer, start) => "beat {initial(singer)} {start}"
    :lift(singer) => "lift {initial(singer)}"
    :mend(singer) => "mend {initial(singer)}"
    :hint => "hint"
    :clear => "clear"
    :undo => "undo"
    :look => "look"
    :lakes => "lakes"
    :lake(number) => "lake {number}"
    :next => "next"
  }
}

pub fn initial(singer: Int) -> Str { "ABCDE"[singer..singer + 1] }

// What a change did to one lake: the singers that it touched, where each of them was, and how often
// its hint had been asked for.
pub data Note { lake: Int, touched: List<(Int, Voice?)>, times_asked: Int }

pub data Sitting {
  models: List<Model>,
  won: Set<Int> = Set(),
  current: Int = 0,
  asked: List<Int> = [],    // The lake of each hint that was asked for since it started again.
  counted: List<Int> = [],  // The lake of each hint that counts.
  diary: List<Note> = [],   // The changes that are remembered, on all the lakes together.
}

pub fn Sitting.new() -> Sitting {
  Sitting {
    models: lakes.all.map(lake => Model {
      lake,
      voices: List<Voice?>.filled(lake.tune.phrases, none),
    }),
  }
}

pub fn Sitting.here(self) -> read Model { @models[@current] }

pub fn Sitting.times_asked(self) -> Int { @asked.count(index => index == @current) }

// Every true reason to refuse a request. No rule says which of them the game gives.
pub fn Sitting.objections(self, request: Request) -> List<Text> {
  model = @here()
  if request is :moor(singer, _, _, _) | :beat(singer, _) | :lift(singer) | :mend(singer) {
    if singer >= model.voices.size {
      return ["Only A to {initial(model.voices.size - 1)} sing on this lake."]
    }
  }

  match request {
    :beat(singer, _) | :lift(singer) if model.voices[singer] is none => [
      "{singer_names[singer]} is ashore.",
    ]
    :moor(singer, column, row, start) =>
      model.square_objections(singer, column, row) + model.beat_objections(start else 0)
    :beat(_, start) => model.beat_objections(start)
    :lake(number) if @models.get(number - 1) is none => [
      "The lakes are numbered 1 to {@models.size}.",
    ]
    :next if @models.get(@current + 1) is none => [
      "This is the last lake. Type `lakes` to see the others.",
    ]
    :undo if @diary.all(note => note.lake != @current) => ["There's nothing to undo on this lake."]
    else => []
  }
}

fn Model.square_objections(self, singer: Int, column: Int, row: Int) -> List<Text> {
  if column < 0 or row < 0 {
    return ["Type `moor SINGER SQUARE [BEAT]` to moor or move a boat, as in: moor a c2 0."]
  }

  if @owner(column, row) is some(other) and other != singer {
    return ["{singer_names[other]} is already moored there."]
  }

  match @lake.rows.get(row)?.get(column) {
    none => ["That square is off the map."]
    some(:land) => ["That square is dry land."]
    some(:reeds) => ["No boat can moor in the reeds."]
    some(:water) => []
  }
}

fn Model.beat_objections(self, start: Int) -> List<Text> {
  if 0 <= start < @length() { [] } else { ["This tune's beats are 0 to {@length() - 1}."] }
}

// Whose boat is on a square.
fn Model.owner(self, column: Int, row: Int) -> Int? {
  try @voices.find_where(
    entry => entry is some(voice) and (voice.column, voice.row) == (column, row)
  )
}

// Carries out a request to which there's no objection.
pub fn Sitting.carry_out(edit self, request: Request) {
  (index, before) = (@current, copy @here())
  edit voices = @models[@current].voices
  match request {
    :moor(singer, column, row, start) => {
      var voice = Voice { column, row, start: 0 }
      if voices[singer] is some(was) { voice.start = was.start }
      if start is some(beat) { voice.start = beat }
      voices[singer] = voice
    }
    :beat(singer, start) => if edit voices[singer] is some(voice) { voice.start = start }
    :lift(singer) => voices[singer] = none
    :clear => for edit voice in voices { voice = none }
    :undo => {
      latest = @diary.find_last_where(note => note.lake == index) else panic("nothing to undo")
      note = @diary.remove(latest)
      for (singer, was) in note.touched { voices[singer] = was }
      @asked = @asked.filter(other => other != index) + List.filled(note.times_asked, index)
    }
    :lake(number) => @current = number - 1
    :next => @current += 1
    :hint => if not before.is_won() {
      @asked.push(index)
      if @times_asked() <= 3 and not @won.has(index) { @counted.push(index) }
    }
    :mend(_) | :look | :lakes => {}
  }

  if request is :moor(_, _, _, _) | :beat(_, _) | :lift(_) | :clear { @note_change(before) }
  if @here().is_won() { @won.add(@current) }
}

fn Sitting.note_change(edit self, before: Model) {
  lake = @current
  touched = List
    .filled_by(before.voices.size, singer => (singer, before.voices[singer]))
    .filter(((singer, was)) => @here().voices[singer] != was)
  if touched.is_empty() { return }
  @diary.push(Note { lake, touched, times_asked: @times_asked() })
  @asked.retain(other => other != lake)
  if @diary.count(note => note.lake == lake) > 100 {
    @diary.remove(@diary.find_where(note => note.lake == lake) else panic("no oldest change"))
  }
}
