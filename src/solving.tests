import ./helpers { arranged, puddle, win_counts }
import ./lakes

test "every win of every lake is found once, on each beat that it could start from" {
  index = each(0..lakes.all.size)
  lake = lakes.all[index]
  found = all_wins(lake)
  expect found.size == win_counts[index] * lake.tune.beats()
  expect found.all(win => hearing.is_won(arranged(lake, win)))
  sorted = found.map(win => win.sorted_by(boat => (boat.spot.row, boat.spot.column)))
  expect Set.of(sorted).size == found.size
}

expect all_wins(puddle()).is_empty()
