// What the listeners make of an arrangement, and whether it wins.
import ./lake { Lake, Spot, delay }
import ./round { Boat, Round }
import ./tune { Tune }

// The rules are stated here apart from the code, with times that never wrap around the tune.
spec fn exact_arrival(boat: Boat, listener: Spot) -> Int {
  across = max(boat.spot.column, listener.column) - min(boat.spot.column, listener.column)
  down = max(boat.spot.row, listener.row) - min(boat.spot.row, listener.row)
  boat.start + across + down
}

pub spec fn sound_well(tune: Tune, first: Boat, second: Boat, listener: Spot) -> Bool {
  tune.is_pleasing_gap(exact_arrival(first, listener) - exact_arrival(second, listener))
}

pub spec fn satisfies(round: Round, listener: Spot) -> Bool {
  every i in 0..round.boats.size {
    every j in 0..round.boats.size {
      if i != j and round.boats[i] is some(first) and round.boats[j] is some(second) {
        sound_well(round.lake.tune, first, second, listener)
      }
    }
  }
}

pub spec fn wins(round: Round) -> Bool {
  (every entry in round.boats { entry is not none })
    and every listener in round.lake.listeners { satisfies(round, listener) }
}

// When a boat's first note reaches a listener, which may be more than a song after beat 0.
pub fn arrival(boat: Boat, listener: Spot) -> Size {
  claim result == exact_arrival(boat, listener)

  boat.start + delay(boat.spot, listener)
}

// The beat of the tune on which a listener hears a boat begin.
pub fn entry_beat(tune: Tune, boat: Boat, listener: Spot) -> Size {
  claim result == exact_arrival(boat, listener) % (tune.phrases * tune.phrase_beats)

  tune.beat_at(arrival(boat, listener))
}

pub fn are_in_harmony(tune: Tune, first: Boat, second: Boat, listener: Spot) -> Bool {
  claim result == sound_well(tune, first, second, listener)

  tune.blend(arrival(first, listener), arrival(second, listener)) is :harmony
}

pub fn agree(lake: Lake, first: Boat, second: Boat) -> Bool {
  claim result
    == every listener in lake.listeners { sound_well(lake.tune, first, second, listener) }

  lake.listeners.all(listener => are_in_harmony(lake.tune, first, second, listener))
}

// Whether a listener finds no fault with the boats that are moored so far.
pub fn is_content(round: Round, listener: Spot) -> Bool {
  claim result == satisfies(round, listener)

  for i, entry in round.boats {
    first = entry else continue
    for j, other in round.boats {
      second = other else continue
      if i != j and not are_in_harmony(round.lake.tune, first, second, listener) { return false }
    }
  }

  true
}

pub fn is_won(round: Round) -> Bool {
  claim result == wins(round)

  round.boats.all(entry => entry is not none)
    and round.lake.listeners.all(listener => is_content(round, listener))
}

// Whatever the rule says, a win never has two voices begin together for anyone, or one begin in the
// middle of another's phrase.
pub proof fn a_win_never_jars(round: Round, listener: Spot, i: Size, j: Size) {
  require is_won(round), round.lake.listeners.has(listener)
  require i < j < round.boats.size

  claim round.boats[i] is some(first) and round.boats[j] is some(second) and {
    tune = round.lake.tune
    one = entry_beat(tune, first, listener)
    other = entry_beat(tune, second, listener)
    one != other and one % tune.phrase_beats == other % tune.phrase_beats
  }
}
