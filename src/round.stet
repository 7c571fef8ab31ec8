// The player's arrangement of boats on one lake, and the moves that change it.
import ./lake { Lake, Spot }
import ./tune

// A lake has one singer for each phrase of its tune, and they're numbered from 0.
pub type Singer = Int where 0 <= it < tune.max_phrases

// A starting beat. No tune is longer than this, and a Round holds it to its own tune's length.
pub type Beat = Int where 0 <= it < 25

pub data Boat { spot: Spot, start: Beat }

pub type Refusal = off_the_map | on_land | in_reeds | taken_by(Singer) | no_such_beat

// `boats` has an entry for each singer, which is none while they're ashore.
pub type Round { pub readonly lake: Lake, pub readonly boats: List<Boat?> }
  claim is_arrangement(@lake, @boats)

// Boats lie only on open water, one to a mooring, and start on a beat of the tune.
pub spec fn is_arrangement(lake: Lake, boats: [Boat?]) -> Bool {
  boats.size == lake.tune.phrases
    and (every entry in boats {
      if entry is some(boat) {
        lake.ground_at(boat.spot) == :water and boat.start < lake.tune.beats()
      }
    })
    and every i in 0..boats.size {
      every j in 0..boats.size {
        if i != j and boats[i] is some(first) and boats[j] is some(second) {
          first.spot != second.spot
        }
      }
    }
}

pub fn Round.new(take lake: Lake) -> Round {
  claim every entry in result.boats { entry is none }

  boats = List<Boat?>.filled(lake.tune.phrases, none)
  Round { lake, boats }
}

pub fn Round.singer_at(self, spot: Spot) -> Singer? {
  claim if result is some(singer) {
    singer < @boats.size and @boats[singer]?.spot == spot
  } else {
    every entry in @boats { entry?.spot != spot }
  }

  try @boats.find_where(entry => entry?.spot == spot)
}

// Whether a spot is open water with no other singer's boat on it.
pub spec fn Round.is_free_for(self, singer: Int, spot: Spot) -> Bool {
  @lake.ground_at(spot) == :water
    and every other in 0..@boats.size { other == singer or @boats[other]?.spot != spot }
}

// Why a singer can't moor at a spot, or none if they can.
pub fn Round.obstacle(self, singer: Singer, spot: Spot) -> Refusal? {
  claim (result is none) == @is_free_for(singer, spot)
  claim if result is some(refusal) {
    match refusal {
      :off_the_map => @lake.ground_at(spot) is none
      :on_land => @lake.ground_at(spot) == :land
      :in_reeds => @lake.ground_at(spot) == :reeds
      :taken_by(other) => other != singer and @singer_at(spot) == other
      :no_such_beat => false
    }
  }

  match @lake.ground_at(spot) else return :off_the_map {
    :land => :on_land
    :reeds => :in_reeds
    :water => if @singer_at(spot) is some(other) and other != singer {
      :taken_by(other)
    } else {
      none
    }
  }
}

// Moors a singer's boat, or moves it if it's already out.
pub fn Round.moor(edit self, singer: Singer, boat: Boat) {
  require singer < @boats.size
  claim succeeds == ((old self).is_free_for(singer, boat.spot) and boat.start < @lake.tune.beats())
  claim if succeeds { @boats[singer] == boat } else { self == old self }
  claim @is_unchanged_but_for(singer, old self)

  if @obstacle(singer, boat.spot) is some(refusal) { fail refusal }
  if boat.start >= @lake.tune.beats() { fail Refusal.no_such_beat }
  @boats[singer] = boat
}

// Brings a singer ashore.
pub fn Round.lift(edit self, singer: Singer) {
  require singer < @boats.size
  claim @boats[singer] is none
  claim @is_unchanged_but_for(singer, old self)

  @boats[singer] = none
}

// Puts all the boats back as they once lay.
pub fn Round.put_back(edit self, take boats: List<Boat?>) {
  proved require is_arrangement(@lake, boats)

  @boats = boats
}

pub spec fn Round.is_unchanged_but_for(self, singer: Int, before: Round) -> Bool {
  @lake == before.lake
    and @boats.size == before.boats.size
    and every other in 0..@boats.size { other == singer or @boats[other] == before.boats[other] }
}
