import ./helpers { arranged, boat, small_lake, spot }

test "a voice is heard after its start and its delay, counted around the tune" {
  tune = small_lake().tune
  expect entry_beat(tune, boat("c2", 1), spot("a2")) == 3
  expect entry_beat(tune, boat("c2", 3), spot("g3")) == 2

  // b2 is six steps from g3, which is the whole song.
  expect entry_beat(tune, boat("b2", 4), spot("g3")) == 4
}

test "an arrangement that satisfies both shores wins, on whatever beat it begins" {
  shift = each(0..6)
  boats = [boat("b2", shift), boat("c2", (shift + 1) % 6), boat("d2", (shift + 2) % 6)]

  // The west shore hears them on 1, 3 and 5, and the east shore all at once.
  round = arranged(small_lake(), boats)
  expect is_content(round, spot("a2")) and not is_content(round, spot("g3"))
  expect not is_won(round)

  winners = [boat("b2", shift), boat("c2", (shift + 3) % 6), boat("d2", shift)]
  expect is_won(arranged(small_lake(), winners))
}

test "it's no win while a boat is ashore, though nobody finds fault" {
  round = arranged(small_lake(), [boat("b2", 0), boat("c2", 3)])
  expect round.lake.listeners.all(listener => is_content(round, listener))
  expect not is_won(round)
  expect not is_won(Round(small_lake()))
}

test "one voice that's a beat out spoils the round" {
  expect not is_won(arranged(small_lake(), [boat("b2", 0), boat("c2", 3), boat("d2", 1)]))
}
