// Why the distance to the nearest goal is the fewest moves that would win.
part of planning

proof fn one_move_gains_at_most_one(round: Round, move: Move, goal: Win) {
  claim if after(round, move) is some(next) {
    distance(next, goal) >= distance(round, goal) - 1
      and (distance(next, goal) < distance(round, goal)) == is_toward(round, goal, move)
  }
}

proof fn each_move_gains_at_most_one(round: Round, moves: [Move], goal: Win) {
  claim if replay(round, moves) is some(end) {
    gain = distance(round, goal) - distance(end, goal)
    end.lake == round.lake
      and gain <= moves.size
      and if 0 < gain and gain == moves.size { is_toward(round, goal, moves[0]) }
  }

  if moves.last() is some(last) and replay(round, moves[..moves.size - 1]) is some(before) {
    each_move_gains_at_most_one(round, moves[..moves.size - 1], goal)
    one_move_gains_at_most_one(before, last, goal)
  }
}

proof fn every_way_reaches_a_goal(round: Round, moves: [Move], goals: [Win]) {
  require are_all_wins(round.lake, goals), wins_by(round, moves)
  claim any goal in goals {
    distance(round, goal) <= moves.size
      and if 0 < moves.size and distance(round, goal) == moves.size {
        is_toward(round, goal, moves[0])
      }
  }

  if replay(round, moves) is some(end) {
    each_move_gains_at_most_one(round, moves, [])  // This only shows that it's the same lake.
    a_win_is_at_a_goal(end, goals)

    // The goal that the moves end at can't have been further away than their number.
    if goals.first_where(goal => distance(end, goal) == 0) is some(reached) {
      each_move_gains_at_most_one(round, moves, reached)
    }
  }
}

proof fn a_win_is_at_a_goal(round: Round, goals: [Win]) {
  require are_all_wins(round.lake, goals), wins(round)
  claim any goal in goals { distance(round, goal) == 0 }

  if round.boats[0] is some(first) {
    boats = round.boats.map(entry => entry else first)  // Nobody is ashore.
    prove goals.first_where(goal => includes(goal, boats)) is some(found)
      and every entry in round.boats { is_in(found, entry) }
  }
}

proof fn reaching_a_goal_wins(round: Round, goal: Win) {
  require is_win(round.lake, goal), distance(round, goal) == 0
  claim wins(round)

  // With no move left to make, every boat has one of the goal's places.
  prove every entry in round.boats { is_in(goal, entry) }
}

// A goal has a mooring for every singer, so the others can't be in the way on all of them.
proof fn some_move_is_toward(round: Round, goal: Win) {
  require is_win(round.lake, goal), distance(round, goal) > 0
  claim any move: Move { is_toward(round, goal, move) }

  if round.boats.find_where(entry => not is_in(goal, entry)) is some(singer) {
    if goal.first_where(boat => round.is_free_for(singer, boat.spot)) is some(boat) {
      prove is_toward(round, goal, Move { singer, boat })
    } else {
      pigeonhole_in_range(goal, boat => round.singer_at(boat.spot) else -1, 0, round.boats.size)
    }
  }
}
