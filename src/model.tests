// A slow, plain model of the game, which listens to the song and uses none of the game's rules.
import ./lake { Lake }

pub data Voice { column: Int, row: Int, start: Int }

// The boats on one lake.
pub data Model { lake: Lake, voices: List<Voice?> }

// How far into the song a voice has got, for a listener at some time.
pub fn Model.position(self, voice: Voice, listener: Size, time: Int) -> Int {
  shore = @lake.listeners[listener]
  var position = time - voice.start - (voice.column - shore.column).abs()
  position -= (voice.row - shore.row).abs()
  while position < 0 { position += @length() }
  position
}

pub fn Model.length(self) -> Int { @lake.tune.phrases * @lake.tune.phrase_beats }

// Everyone hears the two voices at the same point of two different phrases.
fn Model.agree(self, one: Voice, other: Voice) -> Bool {
  phrase = @lake.tune.phrase_beats
  for listener in 0..@lake.listeners.size {
    (a, b) = (@position(one, listener, 0), @position(other, listener, 0))
    if a % phrase != b % phrase or a / phrase == b / phrase { return false }
  }

  true
}

pub fn Model.allows(self, singer: Int, voice: Voice) -> Bool {
  if @lake.rows.get(voice.row)?.get(voice.column) != :water { return false }
  0 <= voice.start < @length()
    and @others(singer).all(other => (other.column, other.row) != (voice.column, voice.row))
}

fn Model.others(self, singer: Int) -> List<Voice> {
  (@voices[..singer] + @voices[singer + 1..]).filter_map(voice => voice)
}

fn Model.fits(self, singer: Int, voice: Voice) -> Bool {
  @allows(singer, voice) and @others(singer).all(other => @agree(voice, other))
}

pub fn Model.is_won(self) -> Bool {
  for singer, voice in @voices {
    if not @fits(singer, voice else return false) { return false }
  }

  true
}

// The shade that the map should show at a square, unless a boat covers it.
pub fn Model.shade(self, singer: Int, column: Int, row: Int) -> u8? {
  own = @voices[singer]
  if own is some(voice) and @fits(singer, Voice { column, row, start: voice.start }) { return '*' }
  for start in 0..@length() {
    if @fits(singer, Voice { column, row, start }) { return '+' }
  }

  none
}
