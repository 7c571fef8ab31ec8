const three_by_four = Tune { phrases: 3, phrase_beats: 4 }

test "time wraps around the tune" {
  expect three_by_four.beat_at(11) == 11
  expect three_by_four.beat_at(12) == 0
  expect three_by_four.beat_at(29) == 5
}

test "voices a whole number of phrases apart are in harmony, whichever comes first" {
  expect three_by_four.blend(1, each(5, 9, 17)) == :harmony
  expect three_by_four.blend(each(5, 9, 17), 1) == :harmony
}

test "voices a whole number of songs apart are on the same phrase" {
  expect three_by_four.blend(1, each(1, 13, 25)) == :same_phrase
}

test "any other gap is out of step, even within one phrase" {
  expect three_by_four.blend(1, each(0, 2, 3, 4, 6, 12)) == :out_of_step
}
