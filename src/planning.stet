// The shortest way to a win from the boats as they lie.
import ./round { Boat, Round, Singer }
import ./solving { Win }

pub data Move { singer: Singer, boat: Boat }

// The hinted moves, one after another, until the lake is won. Returns none if it can't be.
pub fn plan(round: Round) -> List<Move>? {
  goals = solving.all_wins(round.lake)
  fewest = try goals.map(goal => distance(round, goal)).min()
  var now = copy round, moves = List<Move>()
  for made in 0..fewest {
    nearest = goals.filter(goal => distance(now, goal) == fewest - made)
    move = best_move(now, nearest) else panic("there's always a move toward a win")
    now.moor(move.singer, move.boat) catch _ { panic("a move toward a win is never refused") }
    moves.push(move)
  }

  moves
}

// A win takes one move for each singer who doesn't have one of its boats yet. Nobody has to make
// way first, since a singer who's on one of its moorings can stay there and change their beat.
fn distance(round: Round, goal: Win) -> Size { round.boats.count(entry => not is_in(goal, entry)) }

fn is_in(goal: Win, entry: Boat?) -> Bool { entry is some(boat) and goal.has(boat) }

fn best_move(round: Round, goals: [Win]) -> Move? {
  goals.flat_map(goal => moves_toward(round, goal)).min_by(move => rank(round, move))
}

fn moves_toward(round: Round, goal: Win) -> List<Move> {
  var moves = List<Move>()
  for singer, entry in round.boats {
    if is_in(goal, entry) { continue }
    for boat in goal {
      if round.obstacle(singer, boat.spot) is none { moves.push(Move { singer, boat }) }
    }
  }

  moves
}

// Of the good moves, the one with the lowest rank is hinted.
fn rank(round: Round, move: Move) -> (Int, Int, Int, Int, Int) {
  require move.singer < round.boats.size

  upheaval = match round.boats[move.singer] {
    some(boat) if boat.spot == move.boat.spot => 0
    some(_) => 1
    none => 2
  }

  (upheaval, move.singer, move.boat.spot.row, move.boat.spot.column, move.boat.start)
}

// The moored singers whom none of the moves changes, in alphabetical order.
pub fn untouched(round: Round, moves: [Move]) -> List<Singer> {
  var singers = List<Singer>()
  for singer, entry in round.boats {
    if entry is not none and moves.all(move => move.singer != singer) { singers.push(singer) }
  }

  singers
}
