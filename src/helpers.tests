import ./lake { Lake, Spot }
import ./round { Beat, Boat, Round }
import ./tune { Tune }

pub fn spot(name: Str) -> Spot { Spot.from_name(name) else panic("not a spot") }

pub fn boat(name: Str, start: Beat) -> Boat { Boat { spot: spot(name), start } }

// Three singers with phrases of two beats, and a listener at each end.
pub fn small_lake() -> Lake {
  chart = """
    #######
    1.....#
    #..,..2
    #######
    """
  Lake("Small Lake", "Try it.", Tune { phrases: 3, phrase_beats: 2 }, chart)
}

// Two singers and one mooring, so it can't be won.
pub fn puddle() -> Lake {
  Lake("Puddle", "Give up.", Tune { phrases: 2, phrase_beats: 2 }, "1.#")
}

// Moors the boats in the singers' order.
pub fn arranged(lake: Lake, boats: [Boat]) -> Round {
  var result = Round(lake)
  for singer, each_boat in boats { result.moor(singer, each_boat) }
  result
}

// One way to win each of the game's lakes.
pub const solutions: List<List<Boat>> = [
  [boat("c2", 0), boat("d2", 3)],
  [boat("d2", 0), boat("d3", 4)],
  [boat("d2", 0), boat("f2", 6), boat("c3", 6)],
  [boat("c5", 0), boat("i5", 0), boat("f6", 8)],
  [boat("j5", 0), boat("g6", 11), boat("j6", 5), boat("g7", 4)],
  [boat("d2", 0), boat("i2", 0), boat("m3", 0)],
  [boat("d2", 0), boat("f2", 10), boat("e6", 9), boat("g6", 3)],
  [boat("h4", 0), boat("k4", 6), boat("n4", 12), boat("m7", 13), boat("g8", 9)],
]

// Each lake's wins, apart from swapping singers or starting them all later. These were counted by a
// separate solver, which uses neither the shading nor the game's search.
pub const win_counts = [55, 45, 340, 15, 54, 5, 4, 6]
