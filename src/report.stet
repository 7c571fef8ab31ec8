// Says what each listener hears, and what's wrong with it.
import ./cast
import ./hearing { entry_beat, is_content }
import ./lake { Spot }
import ./round { Round, Singer }
import ./tune { Tune }
import ./wording { in_words }

// A moored singer as one listener hears them, beginning on `beat` of the tune.
data Voice { singer: Singer, beat: Size }

// A strip of the tune for each listener, followed by their complaints.
pub fn what_is_heard(round: Round) -> List<Text> {
  tune = round.lake.tune
  var lines: List<Text> = [strip(tune, "Beat", beat => "{beat}")], complaints = List<Text>()
  for index, listener in round.lake.listeners {
    heard = voices_heard(round, listener)
    name = cast.listener_name(index)
    var line = strip(tune, "{index + 1} {name}", beat => cell_text(letters_on(beat, heard)))
    if heard.size > 1 and is_content(round, listener) { line.add("  in harmony") }
    lines.push(line)
    for fault in faults(tune, heard) { complaints.push("{name}: {fault}.") }
  }

  if complaints.is_empty() { lines } else { lines + [""] + complaints }
}

fn voices_heard(round: Round, listener: Spot) -> List<Voice> {
  var heard = List<Voice>()
  for singer in 0..round.boats.size {
    boat = round.boats[singer] else continue
    heard.push(Voice { singer, beat: entry_beat(round.lake.tune, boat, listener) })
  }

  heard
}

// One cell for each beat, with a bar between phrases.
fn strip(tune: Tune, label: Str, cell: fn(Int) -> Text) -> Text {
  var line = label.pad_end(10)
  for beat in 0..tune.beats() {
    if beat > 0 and beat % tune.phrase_beats == 0 { line.add(" |") }
    line.add(cell(beat).pad_start(3))
  }

  line
}

fn letters_on(beat: Int, heard: [Voice]) -> List<Str> {
  heard.filter(voice => voice.beat == beat).map(voice => cast.letter(voice.singer))
}

// A cell has room for two letters. The listener's complaint names everyone in a larger crowd.
fn cell_text(letters: [Str]) -> Text {
  match letters.size {
    0 => "."
    1 | 2 => letters.join("")
    else => "{letters[0]}&"
  }
}

fn faults(tune: Tune, heard: [Voice]) -> List<Text> {
  var found = List<Text>()
  if out_of_step(tune, heard) is some(fault) { found.push(fault) }
  for beat in 0..tune.beats() {
    together = letters_on(beat, heard)
    if together.size > 1 {
      found.push("{in_words(together.map(letter => copy letter))} are on the same phrase")
    }
  }

  found
}

// Measures against the voice that most others are in step with, so that the fewest are blamed.
fn out_of_step(tune: Tune, heard: [Voice]) -> Text? {
  lead = try heard.min_by(voice => heard.count(other => slip(tune, voice, other) != 0))
  slips = heard.filter_map(voice => {
    beats = slip(tune, lead, voice)
    if beats == 0 { return none }
    "{cast.letter(voice.singer)} is {beats.abs()} {if beats > 0 { "late" } else { "early" }}"
  })

  if slips.is_empty() { none } else { "against {cast.letter(lead.singer)}, {in_words(slips)}" }
}

// The beats from the nearest start of one of the lead's phrases, or a negative number if it's
// early.
fn slip(tune: Tune, lead: Voice, voice: Voice) -> Int {
  claim (voice.beat - lead.beat - result) % tune.phrase_beats == 0
  claim -tune.phrase_beats < 2 * result <= tune.phrase_beats  // So a tie counts as late.

  late = (voice.beat - lead.beat).floor_mod(tune.phrase_beats)
  if 2 * late <= tune.phrase_beats { late } else { late - tune.phrase_beats }
}
