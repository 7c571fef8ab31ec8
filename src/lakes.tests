import ./hearing
import ./helpers { arranged, solutions, win_counts }
import ./lake { Spot, delay }
import ./mending { Aim }
import ./round { Boat, Round }

test "every lake can be won" {
  number = each(0..all.size)
  expect hearing.is_won(arranged(all[number], solutions[number]))
}

test "every lake is a rectangle, with listeners who each stand beside open water" {
  lake = all[each(0..all.size)]
  expect lake.rows.all(row => row.size == lake.rows[0].size)
  expect not lake.listeners.is_empty()
  for listener in lake.listeners {
    expect lake.squares().any(spot => {
      lake.ground_at(spot) == :water and delay(spot, listener) == 1
    })
  }
}

// Finds the wins as a player might, by trying each shaded mooring in turn. To leave out mere
// relabelings, the boats are in the order of `spots`, and the first one starts on beat 0.
fn wins_from(round: Round, singer: Size, spots: [Spot]) -> List<Round> {
  if singer == round.boats.size {
    return if hearing.is_won(round) { [round] } else { [] }
  }

  var found = List<Round>()
  for at, spot in spots {
    if mending.shade(round, Aim { singer }, spot) is none { continue }
    for start in 0..(if singer == 0 { 1 } else { round.lake.tune.beats() }) {
      var next = copy round
      next.moor(singer, Boat { spot, start })
      if next.lake.listeners.all(listener => hearing.is_content(next, listener)) {
        found += wins_from(next, singer + 1, spots[at + 1..])
      }
    }
  }

  found
}

test "following the shading finds every win" {
  number = each(0..all.size)
  expect wins_from(Round(all[number]), 0, all[number].squares()).size == win_counts[number]
}

// How far behind the first voice a listener hears each of the voices.
fn gaps(round: Round, listener: Spot) -> List<Int> {
  times = round.boats.map(entry => hearing.arrival(entry else panic("ashore"), listener))
  times.map(time => (time - times[0]).floor_mod(round.lake.tune.beats()))
}

// Boats that huddle together can sound the same on every shore, which makes a dull puzzle.
test "after the first three lakes, no win sounds the same to every listener" {
  lake = all[each(3..all.size)]
  for win in wins_from(Round(lake), 0, lake.squares()) {
    expect lake.listeners.any(listener => gaps(win, listener) != gaps(win, lake.listeners[0]))
  }
}
