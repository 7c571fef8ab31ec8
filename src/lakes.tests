import ./hearing
import ./helpers { arranged, solutions }
import ./lake { delay }

test "every lake can be won" {
  number = each(0..all.size)
  expect hearing.is_won(arranged(all[number], solutions[number]))
}

test "every lake is a rectangle, with listeners who each stand beside open water" {
  lake = all[each(0..all.size)]
  expect lake.rows.all(row => row.size == lake.rows[0].size)
  expect not lake.listeners.is_empty()
  for listener in lake.listeners {
    expect lake.squares().any(spot => {
      lake.ground_at(spot) == :water and delay(spot, listener) == 1
    })
  }
}
