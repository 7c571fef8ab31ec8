// The answer to `mend`: the map with its shading, and what that does and doesn't promise.
import ../cast
import ../chart
import ../grouping
import ../lake { Spot }
import ../mending { Aim }
import ../round { Boat, Round, Singer }
import ../wording { names }

const try_a_hint = "Type `hint` for a way forward."

pub fn answer(round: Round, singer: Singer) -> List<Text> {
  require singer < round.boats.size
  claim warns_about_room(result) or each_shaded_mooring_wins(round, singer) by {
    grouping.shading_against_everyone_wins(round, grouping.choose_aim(round, singer))
  }

  name = cast.singer_name(singer)
  aim = grouping.choose_aim(round, singer)
  count = round.lake.squares().count(spot => mending.shade(round, aim, spot) is not none)
  if count == 0 {
    return [
      "No mooring can mend {name}'s voice. Another boat has to move or change its beat.",
      try_a_hint,
    ]
  }

  heading(round, aim, count)
    + [""]
    + chart.draw(round, spot => mending.shade(round, aim, spot))
    + [""]
    + key(round, aim)
    + warnings(round, aim)
}

fn heading(round: Round, aim: Aim, count: Size) -> List<Text> {
  name = cast.singer_name(aim.singer)
  moorings = count.with_noun("mooring", "moorings")
  if aim.left_out.is_empty() {
    return ["{moorings} could mend {name}'s voice, if the other boats stay as they are."]
  }

  [
    "The other voices disagree, so this leaves out {names(aim.left_out)}.",
    "{moorings} could put {name} in harmony with {names(mending.group(round, aim))}.",
  ]
}

fn key(round: Round, aim: Aim) -> List<Text> {
  require aim.singer < round.boats.size

  boat = round.boats[aim.singer] else return ["+ works, if you find the right starting beat."]
  ["* works on beat {boat.start}, and + on another starting beat.", own_mooring(round, aim, boat)]
}

// The singer's letter hides the shade of their own mooring, so that's put into words. The sentence
// names the group, since a hint may keep other voices.
fn own_mooring(round: Round, aim: Aim, boat: Boat) -> Text {
  require aim.singer < round.boats.size

  (name, place) = (cast.singer_name(aim.singer), boat.spot.name())
  group = mending.group(round, aim)
  if group.is_empty() { return "{name} already fits at {place}." }
  match mending.shade(round, aim, boat.spot) {
    some(:same_beat) => "At {place}, {name} already fits with {names(group)}."
    some(:new_beat) => "At {place}, on another beat, {name} could fit with {names(group)}."
    none => "At {place}, {name} can't fit with {names(group)}."
  }
}

// What the shading doesn't promise, and where to turn if it can't end every clash.
fn warnings(round: Round, aim: Aim) -> List<Text> {
  claim warns_about_room(result) or mending.ashore_or_left_out(round, aim).is_empty()

  rest = mending.ashore_or_left_out(round, aim)
  if rest.is_empty() { return [] }
  no_room = "A shaded mooring may leave no room for {names(rest)}."
  if aim.left_out.is_empty() { [no_room] } else { [no_room, try_a_hint] }
}

// These words are written apart from those in `warnings`, so that a slip there fails the proof.
spec fn warns_about_room(lines: [Text]) -> Bool {
  lines.any(line => line.starts_with("A shaded mooring may leave no room"))
}

spec fn each_shaded_mooring_wins(round: Round, singer: Singer) -> Bool {
  every spot: Spot {
    if mending.shade(round, grouping.choose_aim(round, singer), spot) is not none {
      mending.wins_on_some_beat(round, singer, spot)
    }
  }
}
