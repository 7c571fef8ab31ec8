import ./helpers { arranged, boat, small_lake }
import ./round { Boat }

fn heard_from(boats: [Boat]) -> Text { what_is_heard(arranged(small_lake(), boats)).join("\n") }

test "one voice alone is neither praised nor blamed" {
  expect heard_from([boat("b2", 0)]) == """
    Beat        0  1 |  2  3 |  4  5
    1 Miller    .  A |  .  . |  .  .
    2 Angler    A  . |  .  . |  .  .
    """
}

test "each listener judges what reaches their own shore" {
  expect heard_from([boat("b2", 0), boat("c2", 1), boat("d2", 2)]) == """
    Beat        0  1 |  2  3 |  4  5
    1 Miller    .  A |  .  B |  .  C  in harmony
    2 Angler   A&  . |  .  . |  .  .

    Angler: A, B and C are on the same phrase.
    """
}

test "the odd one out is blamed, even if it's the first singer" {
  expect heard_from([boat("b2", 1), boat("c2", 1), boat("d2", 2)]) == """
    Beat        0  1 |  2  3 |  4  5
    1 Miller    .  . |  A  B |  .  C
    2 Angler   BC  A |  .  . |  .  .

    Miller: against B, A is 1 late.
    Angler: against B, A is 1 late.
    Angler: B and C are on the same phrase.
    """
}

test "a voice is early or late by the shorter way, and late on a tie" {
  heard = [0, 7, 10, 13].map(beat => Voice { singer: beat / 4, beat })
  expect faults(Tune { phrases: 4, phrase_beats: 4 }, heard)
    == ["against A, B is 1 early, C is 2 late and D is 1 late"]
}
