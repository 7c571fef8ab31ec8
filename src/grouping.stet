// Chooses the voices that `mend` leaves out, when the others disagree among themselves.
import ./hearing { agree }
import ./mending { Aim, shade }
import ./round { Round, Singer }

// Leaves out nobody if the other voices agree, or if there's no group that the singer could join.
pub fn choose_aim(round: Round, singer: Singer) -> Aim {
  require singer < round.boats.size

  everyone = Aim { singer }
  if group_agrees(round, everyone) { return everyone }
  aims = subsets(group(round, everyone)).map(left_out => Aim { singer, left_out })
  workable = aims.filter(aim => is_workable(round, aim))
  workable.min_by(aim => (aim.left_out.size, not already_fits(round, aim), group(round, aim)))
    else everyone
}

// The other moored singers who aren't left out, in alphabetical order.
pub fn group(round: Round, aim: Aim) -> List<Singer> {
  var members = List<Singer>()
  for other, entry in round.boats {
    if entry is not none and other != aim.singer and not aim.left_out.has(other) {
      members.push(other)
    }
  }

  members
}

// Each subset keeps the singers' order.
fn subsets(singers: [Singer]) -> List<List<Singer>> {
  var found: List<List<Singer>> = [[]]
  for singer in singers { found += found.map(subset => subset + [singer]) }
  found
}

fn is_workable(round: Round, aim: Aim) -> Bool {
  require aim.singer < round.boats.size

  not group(round, aim).is_empty()
    and group_agrees(round, aim)
    and round.lake.squares().any(spot => shade(round, aim, spot) is not none)
}

fn group_agrees(round: Round, aim: Aim) -> Bool {
  members = group(round, aim)
  for i in members {
    for j in members {
      if i != j and round.boats[i] is some(first) and round.boats[j] is some(second) {
        if not agree(round.lake, first, second) { return false }
      }
    }
  }

  true
}

fn already_fits(round: Round, aim: Aim) -> Bool {
  require aim.singer < round.boats.size

  round.boats[aim.singer] is some(boat) and shade(round, aim, boat.spot) == :same_beat
}
