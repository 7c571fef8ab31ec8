import ./hearing
import ./helpers { arranged, boat, puddle, solutions }
import ./lake { Lake }
import ./lakes
import ./tune { Tune }

expect plan(Round(puddle())) is none

test "a win needs no moves, and an empty lake one for each singer" {
  index = each(0..lakes.all.size)
  expect plan(arranged(lakes.all[index], solutions[index]))?.size == 0
  expect plan(Round(lakes.all[index]))?.size == solutions[index].size
}

test "a change of beat comes first, and the boats that fit are left alone" {
  round = arranged(lakes.all[5], [boat("e4", 3), boat("g3", 7), boat("l3", 9)])
  moves = plan(round) else panic("no plan")
  expect moves == [Move { singer: 1, boat: boat("g3", 9) }, Move { singer: 0, boat: boat("b3", 9) }]
  expect untouched(round, moves) == [2]
}

// Every accepted move and the boats that it leaves, by singer, row, column and then beat.
fn accepted_moves(round: Round) -> List<(Move, List<Boat?>)> {
  var found = List<(Move, List<Boat?>)>()
  for singer in 0..round.boats.size {
    var next = copy round
    for spot in round.lake.squares() {
      for start in 0..round.lake.tune.beats() {
        next.moor(singer, Boat { spot, start }) catch _ { continue }
        found.push((Move { singer, boat: Boat { spot, start } }, next.boats))
      }
    }
  }

  found
}

fn every_arrangement(lake: Lake) -> List<Round> {
  var rounds: List<Round> = [Round(lake)]
  for singer in 0..lake.tune.phrases {
    for round in copy rounds {
      for (move, _) in accepted_moves(round).filter(((move, _)) => move.singer == singer) {
        var next = copy round
        next.moor(singer, move.boat)
        rounds.push(next)
      }
    }
  }

  rounds
}

// Works back from the wins a move at a time, so it assumes nothing about what a win takes.
fn fewest_moves(rounds: [Round]) -> Map<List<Boat?>, Int> {
  var fewest = Map<List<Boat?>, Int>(), moves = 0
  var reached = rounds.filter(round => hearing.is_won(round))
  while not reached.is_empty() {
    for round in reached { fewest[round.boats] = moves }
    moves += 1
    reached = rounds.filter(round => {
      not fewest.has(round.boats) and accepted_moves(round).any(((_, boats)) => fewest.has(boats))
    })
  }

  fewest
}

fn preferred(round: Round, good: [Move]) -> Move? {
  good.first_where(move => round.boats[move.singer]?.spot == move.boat.spot)
    else good.first_where(move => round.boats[move.singer] is not none)
    else good.first()
}

// These lakes are crowded, so boats are often in each other's way. One has no spare mooring at all.
test "from every arrangement of a tiny lake, the plan is that of a search through all moves" {
  (phrases, phrase_beats, chart) = each((2, 3, "1...\n#..2"), (3, 2, "1..."), (3, 2, "1...\n..#2"))
  rounds = every_arrangement(Lake("Tiny", "", Tune { phrases, phrase_beats }, chart))
  fewest = fewest_moves(rounds)
  for round in rounds {
    moves = plan(round) else panic("no plan")
    expect fewest.get(round.boats) == moves.size
    good = accepted_moves(round).filter(((_, boats)) => fewest.get(boats) == moves.size - 1)
    expect moves.first() == preferred(round, good.map(((move, _)) => move))
  }
}
