// The moorings that could mend one voice, if the other boats stay as they are.
// A function named `check_x` works out the answer that the spec function `x` defines.
import ./hearing { agree, sound_well, wins }
import ./lake { Spot }
import ./round { Boat, Round, Singer }

// What it takes for a mooring to mend a voice: the beat that the singer has now, or some other.
pub table Shade | symbol: Str {
  same_beat     | "*"
  new_beat      | "+"
}

// The voice to mend, and the voices that it needn't agree with. Their boats keep their moorings.
pub data Aim { singer: Singer, left_out: List<Singer> = [] }

// An aim's *group* is the other moored singers who aren't left out.
pub spec fn is_in_group(round: Round, aim: Aim, other: Int) -> Bool {
  0 <= other < round.boats.size
    and round.boats[other] is not none
    and other != aim.singer
    and not aim.left_out.has(other)
}

// Returns none for a singer who isn't in the group. This is the code's only test of that.
pub fn boat_in_group(round: Round, aim: Aim, other: Singer) -> Boat? {
  require other < round.boats.size
  claim result == if is_in_group(round, aim, other) { round.boats[other] } else { none }

  if other == aim.singer or aim.left_out.has(other) { none } else { round.boats[other] }
}

// The group's singers, in alphabetical order.
pub fn group(round: Round, aim: Aim) -> List<Singer> {
  claim is_alphabetical(result)
  claim every other: Singer { result.has(other) == is_in_group(round, aim, other) }

  var members = List<Singer>()
  for other in 0..round.boats.size {
    if boat_in_group(round, aim, other) is not none { members.push(other) }
  }

  members
}

// The other singers who are ashore or left out, in alphabetical order.
pub fn ashore_or_left_out(round: Round, aim: Aim) -> List<Singer> {
  claim is_alphabetical(result)
  claim every other: Singer {
    result.has(other)
      == (other < round.boats.size and other != aim.singer and not is_in_group(round, aim, other))
  }

  var found = List<Singer>()
  for other in 0..round.boats.size {
    if other != aim.singer and boat_in_group(round, aim, other) is none { found.push(other) }
  }

  found
}

// This also means that nobody is listed twice.
pub spec fn is_alphabetical(singers: [Singer]) -> Bool {
  every j in 0..singers.size {
    every i in 0..j { singers[i] < singers[j] }
  }
}

// Whether this boat is a move that the singer may make, after which every listener would hear that
// voice in harmony with each voice of the group.
pub spec fn mends(round: Round, aim: Aim, boat: Boat) -> Bool {
  round.is_free_for(aim.singer, boat.spot)
    and boat.start < round.lake.tune.beats()
    and joins_in(round, aim, boat)
}

spec fn joins_in(round: Round, aim: Aim, boat: Boat) -> Bool {
  every other in 0..round.boats.size {
    if is_in_group(round, aim, other) and round.boats[other] is some(moored) {
      every listener in round.lake.listeners { sound_well(round.lake.tune, boat, moored, listener) }
    }
  }
}

fn check_joins_in(round: Round, aim: Aim, boat: Boat) -> Bool {
  claim result == joins_in(round, aim, boat)

  for other in 0..round.boats.size {
    moored = boat_in_group(round, aim, other) else continue
    if not agree(round.lake, boat, moored) { return false }
  }

  true
}

// Returns none if no starting beat would mend the voice at that spot.
pub fn shade(round: Round, aim: Aim, spot: Spot) -> Shade? {
  require aim.singer < round.boats.size
  claim (result is not none)
    == any start in 0..round.lake.tune.beats() { mends(round, aim, Boat { spot, start }) }
  claim (result == :same_beat)
    == (round.boats[aim.singer] is some(boat) and mends(round, aim, Boat { ..boat, spot }))

  if round.obstacle(aim.singer, spot) is not none { return none }
  if round.boats[aim.singer] is some(boat) and check_joins_in(round, aim, Boat { ..boat, spot }) {
    return :same_beat
  }

  for start in 0..round.lake.tune.beats() {
    if check_joins_in(round, aim, Boat { spot, start }) { return :new_beat }
  }

  none
}

pub spec fn wins_on_some_beat(round: Round, singer: Singer, spot: Spot) -> Bool {
  any start in 0..round.lake.tune.beats() { is_winning_move(round, singer, Boat { spot, start }) }
}

// Whether the singer may moor this boat, and the lake is then won.
pub spec fn is_winning_move(round: Round, singer: Singer, boat: Boat) -> Bool {
  round.is_free_for(singer, boat.spot)
    and boat.start < round.lake.tune.beats()
    and every after: Round {
      if after.is_unchanged_but_for(singer, round) and after.boats.get(singer) == some(boat) {
        wins(after)
      }
    }
}
