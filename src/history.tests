import ./helpers { boat }

// A different snapshot for each number.
fn numbered(number: Int) -> Snapshot {
  Snapshot { boats: [boat("b2", number / 25), boat("c2", number % 25)], hint_step: number % 4 }
}

fn after_changes(count: Int) -> History {
  var history = History()
  for number in 0..count { history.remember(numbered(number)) }
  history
}

test "the latest 100 changes are taken back, newest first" {
  count = each(0, 1, 99, 100, 101, 250)
  var history = after_changes(count)
  for number in reverse max(count - 100, 0)..count {
    expect history.take_back() == numbered(number)
  }

  expect history.take_back() is none
}

test "taking a change back makes room, but doesn't bring back one that was forgotten" {
  var history = after_changes(101)
  _ = history.take_back()
  history.remember(numbered(200))
  expect history.take_back() == numbered(200)
  for number in reverse 1..100 { expect history.take_back() == numbered(number) }
  expect history.take_back() is none
}
