// The timing of a round: where a voice falls in the repeating tune, and how two voices fit.

pub const max_phrases = 5

pub type Phrases = Int where 2 <= it <= max_phrases
pub type PhraseBeats = Int where 2 <= it <= 5

pub data Tune { phrases: Phrases, phrase_beats: PhraseBeats }

// How two voices sound together to one listener.
pub type Blend = harmony | same_phrase | out_of_step

// The length of the whole song. Its beats are numbered from 0.
pub fn Tune.beats(self) -> Int {
  claim result == @phrases * @phrase_beats  // Other claims call this, and would share a slip in it.

  @phrases * @phrase_beats
}

// The beat of the tune that's playing at a time, which may be several songs later.
pub fn Tune.beat_at(self, time: Size) -> Size {
  claim result < @beats()
  claim (time - result) % @beats() == 0

  time % @beats()
}

// The rule in the spec's words, for two voices that arrive `gap` beats apart: that's a whole number
// of phrases, but not a whole number of songs, which would put them on the same phrase.
pub spec fn Tune.is_pleasing_gap(self, gap: Int) -> Bool {
  gap % @phrase_beats == 0 and gap % (@phrases * @phrase_beats) != 0
}

// Compares two voices by the times at which they reach a listener.
pub fn Tune.blend(self, first: Size, second: Size) -> Blend {
  claim (result is :harmony) == @is_pleasing_gap(first - second)
  claim (result is :out_of_step) == ((first - second) % @phrase_beats != 0)

  if first % @phrase_beats != second % @phrase_beats { return :out_of_step }
  if @beat_at(first) == @beat_at(second) { :same_phrase } else { :harmony }
}

pub proof fn a_full_song_is_no_delay(tune: Tune, first: u16, second: u16) {
  claim tune.beat_at(Int(first) + tune.beats()) == tune.beat_at(first)
  claim tune.blend(Int(first) + tune.beats(), second) == tune.blend(first, second)
}
