import ./lake { Lake, Spot }
import ./round { Beat, Boat, Round }
import ./tune { Tune }

pub fn spot(name: Str) -> Spot { Spot.from_name(name) else panic("not a spot") }

pub fn boat(name: Str, start: Beat) -> Boat { Boat { spot: spot(name), start } }

// Three singers with phrases of two beats, and a listener at each end.
pub fn small_lake() -> Lake {
  chart = """
    #######
    1.....#
    #..,..2
    #######
    """
  Lake("Small Lake", "Try it.", Tune { phrases: 3, phrase_beats: 2 }, chart)
}

// Moors the boats in the singers' order.
pub fn arranged(lake: Lake, boats: [Boat]) -> Round {
  var result = Round(lake)
  for singer, each_boat in boats { result.moor(singer, each_boat) }
  result
}
