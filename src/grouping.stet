// Chooses the voices that `mend` leaves out, when the others disagree among themselves.
// A function named `check_x` works out the answer that the spec function `x` defines.
import ./hearing { agree, sound_well, wins }
import ./mending {
  Aim, boat_in_group, group, is_alphabetical, is_in_group, is_winning_move, mends, shade,
}
import ./round { Boat, Round, Singer }
import ./lake { Spot }

// Whether every two voices of the group agree.
spec fn is_united(round: Round, aim: Aim) -> Bool {
  every i in 0..round.boats.size {
    every j in 0..round.boats.size {
      if i != j and is_in_group(round, aim, i) and is_in_group(round, aim, j) {
        round.boats[i] is some(first)
          and round.boats[j] is some(second)
          and every listener in round.lake.listeners {
            sound_well(round.lake.tune, first, second, listener)
          }
      }
    }
  }
}

// Whether the aim keeps one or more voices that agree, and that the singer could join.
spec fn leaves_a_group(round: Round, aim: Aim) -> Bool {
  (any other in 0..round.boats.size { is_in_group(round, aim, other) })
    and is_united(round, aim)
    and any boat: Boat { mends(round, aim, boat) }
}

spec fn needs_no_move(round: Round, aim: Aim) -> Bool {
  round.boats[aim.singer] is some(boat) and mends(round, aim, boat)
}

// The largest group comes first, then one that the voice already fits, then the alphabet decides.
spec fn is_as_good(round: Round, aim: Aim, rival: Aim) -> Bool {
  if aim.left_out.size != rival.left_out.size { return aim.left_out.size < rival.left_out.size }
  if needs_no_move(round, aim) != needs_no_move(round, rival) { return needs_no_move(round, aim) }
  group(round, aim) <= group(round, rival)
}

// Whether those left out are other moored singers, in alphabetical order.
spec fn is_well_formed(round: Round, aim: Aim) -> Bool {
  is_alphabetical(aim.left_out)
    and every other in aim.left_out { is_in_group(round, Aim { singer: aim.singer }, other) }
}

// Leaves out nobody if the other voices agree, or if there's no group that the singer could join.
pub fn choose_aim(round: Round, singer: Singer) -> Aim {
  require singer < round.boats.size
  claim result.singer == singer and is_well_formed(round, result)
  claim if is_united(round, Aim { singer }) { result.left_out.is_empty() }
  claim result.left_out.is_empty() or leaves_a_group(round, result)

  // If there's any group, the voices that are kept agree, and no group is better.
  claim every rival: Aim {
    if rival.singer == singer and is_well_formed(round, rival) and leaves_a_group(round, rival) {
      is_united(round, result) and is_as_good(round, result, rival)
    }
  }

  everyone = Aim { singer }
  if check_is_united(round, everyone) { return everyone }
  aims = subsets(group(round, everyone)).map(left_out => Aim { singer, left_out })
  candidates = aims.filter(aim => check_leaves_a_group(round, aim))
  prove every rival: Aim {
    if rival.singer == singer and is_well_formed(round, rival) { aims.has(rival) }
  }

  candidates.min_by(
    aim => (aim.left_out.size, not check_needs_no_move(round, aim), group(round, aim))
  ) else everyone
}

fn subsets(singers: [Singer]) -> List<List<Singer>> {
  proved require is_alphabetical(singers)
  claim every subset: List<Singer> { result.has(subset) == is_subset(subset, singers) }

  var found: List<List<Singer>> = [[]]
  for at, singer in singers {
    invariant every subset: List<Singer> { found.has(subset) == is_subset(subset, singers[..at]) }

    longer = found.map(subset => subset + [singer])
    prove every subset: List<Singer> {
      if is_subset(subset, singers[..at + 1]) { found.has(subset) or longer.has(subset) }
    } by {
      only_the_last_can_be_new(subset, singers, at)
    }

    prove every subset in longer { is_subset(subset, singers[..at + 1]) }
    found += longer
  }

  found
}

spec fn is_subset(subset: [Singer], singers: [Singer]) -> Bool {
  is_alphabetical(subset) and every singer in subset { singers.has(singer) }
}

proof fn only_the_last_can_be_new(subset: [Singer], singers: [Singer], at: Size) {
  require at < singers.size, is_alphabetical(singers)
  claim if is_subset(subset, singers[..at + 1]) and not is_subset(subset, singers[..at]) {
    rest = subset[..subset.size - 1]
    is_subset(rest, singers[..at]) and subset == rest + [singers[at]]
  }
}

fn check_leaves_a_group(round: Round, aim: Aim) -> Bool {
  require aim.singer < round.boats.size
  claim result == leaves_a_group(round, aim)

  not group(round, aim).is_empty()
    and check_is_united(round, aim)
    and round.lake.squares().any(spot => shade(round, aim, spot) is not none)
}

fn check_is_united(round: Round, aim: Aim) -> Bool {
  claim result == is_united(round, aim)

  for i in 0..round.boats.size {
    first = boat_in_group(round, aim, i) else continue
    for j in 0..round.boats.size {
      second = boat_in_group(round, aim, j) else continue
      if i != j and not agree(round.lake, first, second) { return false }
    }
  }

  true
}

fn check_needs_no_move(round: Round, aim: Aim) -> Bool {
  require aim.singer < round.boats.size
  claim result == needs_no_move(round, aim)

  round.boats[aim.singer] is some(boat) and shade(round, aim, boat.spot) == :same_beat
}

// If the player could win by moving one boat, its new mooring is shaded.
pub proof fn no_winning_move_is_hidden(before: Round, after: Round, singer: Singer) {
  require singer < before.boats.size, after.is_unchanged_but_for(singer, before), wins(after)

  claim after.boats[singer] is some(boat)
    and shade(before, choose_aim(before, singer), boat.spot) is not none

  // One move can only win if the others already agree, and then nobody is left out.
  prove is_united(before, Aim { singer })
  prove choose_aim(before, singer) == Aim { singer }
  prove after.boats[singer] is some(boat) and mends(before, Aim { singer }, boat)
}

// Whatever the rule for choosing says, the player is never sent to join two voices that clash.
pub proof fn nothing_is_shaded_against_a_clash(round: Round, singer: Singer, spot: Spot) {
  require singer < round.boats.size

  claim if shade(round, choose_aim(round, singer), spot) is not none {
    is_united(round, choose_aim(round, singer))
  }

  // A voice that could join all the others could join the first of them, who'd be a group.
  everyone = Aim { singer }
  others = group(round, everyone)
  if shade(round, everyone, spot) is not none and not is_united(round, everyone) {
    first_alone = Aim { singer, left_out: others[1..] }
    prove is_in_group(round, first_alone, others[0])
    prove every other: Singer {
      if is_in_group(round, first_alone, other) { other == others[0] }
    }

    prove is_well_formed(round, first_alone) and leaves_a_group(round, first_alone)
  }
}

// With nobody else ashore or left out, every mooring and beat that mends the voice wins the lake.
pub proof fn shading_against_everyone_wins(round: Round, aim: Aim) {
  require aim.singer < round.boats.size, aim == choose_aim(round, aim.singer)

  claim every boat: Boat {
    if mending.ashore_or_left_out(round, aim).is_empty() and mends(round, aim, boat) {
      is_winning_move(round, aim.singer, boat)
    }
  } by {
    // The other voices agree among themselves, and this boat agrees with them all.
    nothing_is_shaded_against_a_clash(round, aim.singer, boat.spot)
    prove is_united(round, aim)
    prove every other in 0..round.boats.size {
      other == aim.singer or is_in_group(round, aim, other)
    }
  }
}
