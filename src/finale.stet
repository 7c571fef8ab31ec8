// The reward for a win: the song itself, as it reaches each shore.
import ./cast
import ./hearing { entry_beat }
import ./lake { Spot }
import ./round { Round }

// One line for each phrase. A shorter tune stops early.
const verse = [
  "Lamplight on the water",
  "Oars are lying still",
  "Sing, and let it travel",
  "Over to the mill",
  "Round and round the hill",
]

// Shows who each listener hears on each line, at the moment when they hear the first singer begin.
pub fn song(round: Round) -> List<Text> {
  require hearing.is_won(round)

  var heading = " ".repeat(28)
  var lines = List.filled_by(round.boats.size, phrase => "  {verse[phrase].pad_end(26)}")
  for index, listener in round.lake.listeners {
    heading.add(cast.listener_name(index).pad_end(10))

    // In a won round, this adds exactly one name to each line.
    for singer in 0..round.boats.size {
      lines[phrase_heard(round, singer, listener)].add(cast.singer_name(singer).pad_end(10))
    }
  }

  ([heading] + lines).map(line => copy line.trim_end())
}

fn phrase_heard(round: Round, singer: Size, listener: Spot) -> Size {
  proved require singer < round.boats.size, hearing.wins(round)

  (some(first), some(boat)) = (round.boats[0], round.boats[singer]) else panic("a boat is ashore")
  tune = round.lake.tune
  head_start = entry_beat(tune, first, listener) - entry_beat(tune, boat, listener)
  head_start.floor_mod(tune.beats()) / tune.phrase_beats
}
