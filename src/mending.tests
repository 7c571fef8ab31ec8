import ./helpers { arranged, boat, small_lake, spot }

const first_two = [boat("b2", 0), boat("c2", 3)]

test "a mooring is shaded by whether the voice can keep its beat there" {
  round = arranged(small_lake(), [first_two[0], first_two[1], boat("f3", 0)])
  expect shade(round, Aim { singer: 2 }, spot(each("d2", "c3"))) == :same_beat
  expect shade(round, Aim { singer: 2 }, spot("f3")) == :new_beat

  // No beat here gives both listeners the phrase that they lack.
  expect shade(round, Aim { singer: 2 }, spot("e2")) is none
}

test "a singer who's ashore has no beat to keep" {
  expect shade(arranged(small_lake(), first_two), Aim { singer: 2 }, spot("d2")) == :new_beat
}

test "a boat's own mooring can be shaded, but not another's, or reeds or land" {
  round = arranged(small_lake(), [boat("b2", 0), boat("c2", 0)])
  expect shade(round, Aim { singer: 1 }, spot("c2")) == :new_beat
  expect shade(round, Aim { singer: 1 }, spot(each("b2", "d3", "a1", "z9"))) is none
}

test "a voice that's left out needn't be agreed with, but its mooring is still taken" {
  round = arranged(small_lake(), first_two)
  without_ben = Aim { singer: 2, left_out: [1] }
  expect shade(round, without_ben, spot("e2")) == :new_beat
  expect shade(round, without_ben, spot("c2")) is none
}
