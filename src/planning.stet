// The shortest way to a win from the boats as they lie.
part proofs/planning

import ./hearing { wins }
import ./lake { Lake }
import ./round { Boat, Round, Singer }
import ./solving { Win, are_all_wins, includes, is_win }

pub data Move { singer: Singer, boat: Boat }

spec fn is_accepted(round: Round, move: Move) -> Bool {
  move.singer < round.boats.size
    and round.is_free_for(move.singer, move.boat.spot)
    and move.boat.start < round.lake.tune.beats()
}

// Returns none if any of the moves is refused.
spec fn replay(round: Round, moves: [Move]) -> Round? {
  last = moves.last() else return round
  after(try replay(round, moves[..moves.size - 1]), last)
}

spec fn wins_by(round: Round, moves: [Move]) -> Bool {
  replay(round, moves) is some(end) and wins(end)
}

// A change of beat comes first, then a boat that's moored. The alphabet and the map settle ties.
spec fn is_as_good(round: Round, move: Move, rival: Move) -> Bool {
  if move.singer >= round.boats.size or rival.singer >= round.boats.size { return false }
  (own, other) = (round.boats[move.singer], round.boats[rival.singer])
  (spot, rival_spot) = (move.boat.spot, rival.boat.spot)
  if (own?.spot == spot) != (other?.spot == rival_spot) { return own?.spot == spot }
  if (own is none) != (other is none) { return other is none }
  if move.singer != rival.singer { return move.singer < rival.singer }
  if spot.row != rival_spot.row { return spot.row < rival_spot.row }
  if spot.column != rival_spot.column { return spot.column < rival_spot.column }
  move.boat.start <= rival.boat.start
}

// Whether no way to win in that many moves has a better first move.
spec fn is_best_start(round: Round, move: Move, count: Int) -> Bool {
  every rival: List<Move> {
    if 0 < count and rival.size == count and wins_by(round, rival) {
      is_as_good(round, move, rival[0])
    }
  }
}

// The hinted moves, one after another, until the lake is won. Returns none if it can't be.
pub fn plan(round: Round) -> List<Move>? {
  claim every won: Round {
    if won.lake == round.lake and wins(won) { result is not none }
  }

  claim if result is some(moves) { wins_by(round, moves) }
  claim every rival: List<Move> {
    if wins_by(round, rival) { result is some(moves) and moves.size <= rival.size }
  }

  claim if result is some(moves) {
    every at, move in moves {
      replay(round, moves[..at]) is some(then) and is_best_start(then, move, moves.size - at)
    }
  }

  goals = solving.all_wins(round.lake)
  distances = goals.map(goal => distance(round, goal))
  prove every rival: List<Move> {
    if wins_by(round, rival) { distances.min() is some(least) and least <= rival.size }
  } by {
    every_way_reaches_a_goal(round, rival, goals)
  }

  prove every won: Round {
    if won.lake == round.lake and wins(won) { not goals.is_empty() }
  } by {
    a_win_is_at_a_goal(won, goals)
  }

  fewest = try distances.min()
  var now = copy round, moves = List<Move>()
  for made in 0..fewest {
    // Each move brings the nearest goal one move nearer.
    invariant is_least_distance(now, goals, fewest - made)
    invariant moves.size == made and replay(round, moves) == now and now.lake == round.lake
    invariant every at, move in moves {
      replay(round, moves[..at]) is some(then) and is_best_start(then, move, fewest - at)
    }

    move = best_move(now, goals, fewest - made)
    now = after(now, move) else panic("a move toward a win is never refused")
    moves.push(move)
  }

  prove every goal in goals {
    if distance(now, goal) == 0 { wins(now) }
  } by {
    reaching_a_goal_wins(now, goal)
  }

  moves
}

// Returns none if the move is refused.
fn after(round: Round, move: Move) -> Round? {
  claim (result is not none) == is_accepted(round, move)
  claim if result is some(next) {
    next.is_unchanged_but_for(move.singer, round) and next.boats[move.singer] == move.boat
  }

  if move.singer >= round.boats.size { return none }
  var next = copy round
  next.moor(move.singer, move.boat) catch _ { return none }
  next
}

// A win takes one move for each singer who doesn't have one of its boats yet. Nobody has to make
// way first, since a singer who's on one of its moorings can stay there and change their beat.
fn distance(round: Round, goal: Win) -> Size { round.boats.count(entry => not is_in(goal, entry)) }

fn is_in(goal: Win, entry: Boat?) -> Bool { entry is some(boat) and goal.has(boat) }

spec fn is_least_distance(round: Round, goals: [Win], least: Int) -> Bool {
  (every goal in goals { distance(round, goal) >= least })
    and any goal in goals { distance(round, goal) == least }
}

fn best_move(round: Round, goals: [Win], fewest: Int) -> Move {
  proved require are_all_wins(round.lake, goals),
    is_least_distance(round, goals, fewest),
    fewest > 0
  claim after(round, result) is some(next) and is_least_distance(next, goals, fewest - 1)
  claim is_best_start(round, result, fewest)

  nearest = goals.filter(goal => distance(round, goal) == fewest)
  good = nearest.flat_map(goal => moves_toward(round, goal))
  prove every goal in nearest {
    every move: Move {
      if is_toward(round, goal, move) { good.has(move) }
    }
  }

  proof some_move_is_toward(round, nearest[0])
  best = good.min_by(move => rank(round, move)) else panic("there's always a move toward a win")
  prove any goal in nearest { is_toward(round, goal, best) }
  prove every goal in goals {
    after(round, best) is some(next)
      and distance(next, goal) >= fewest - 1
      and if is_toward(round, goal, best) { distance(next, goal) == distance(round, goal) - 1 }
  } by {
    one_move_gains_at_most_one(round, best, goal)
  }

  prove every rival: List<Move> {
    if rival.size == fewest and wins_by(round, rival) { good.has(rival[0]) }
  } by {
    every_way_reaches_a_goal(round, rival, goals)
  }

  best
}

// Whether the move gives one of the goal's boats to a singer who has none of them.
spec fn is_toward(round: Round, goal: Win, move: Move) -> Bool {
  move.singer < round.boats.size
    and not is_in(goal, round.boats[move.singer])
    and goal.has(move.boat)
    and round.is_free_for(move.singer, move.boat.spot)
}

fn moves_toward(round: Round, goal: Win) -> List<Move> {
  claim every move: Move { result.has(move) == is_toward(round, goal, move) }

  var moves = List<Move>()
  for singer, entry in round.boats {
    if is_in(goal, entry) { continue }
    for at, boat in goal {
      invariant every move: Move {
        moves.has(move)
          == (is_toward(round, goal, move)
            and (move.singer < singer or (move.singer == singer and goal[..at].has(move.boat))))
      }

      if round.obstacle(singer, boat.spot) is none { moves.push(Move { singer, boat }) }
    }
  }

  moves
}

// Of the good moves, the one with the lowest rank is hinted.
fn rank(round: Round, move: Move) -> (Int, Int, Int, Int, Int) {
  require move.singer < round.boats.size

  upheaval = match round.boats[move.singer] {
    some(boat) if boat.spot == move.boat.spot => 0
    some(_) => 1
    none => 2
  }

  (upheaval, move.singer, move.boat.spot.row, move.boat.spot.column, move.boat.start)
}

// The moored singers whom none of the moves changes, in alphabetical order.
pub fn untouched(round: Round, moves: [Move]) -> List<Singer> {
  claim every singer: Singer {
    result.has(singer)
      == (singer < round.boats.size
        and round.boats[singer] is not none
        and every move in moves { move.singer != singer })
  }

  var singers = List<Singer>()
  for singer, entry in round.boats {
    if entry is not none and moves.all(move => move.singer != singer) { singers.push(singer) }
  }

  singers
}
