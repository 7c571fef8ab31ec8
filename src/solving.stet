// Finds every way to win a lake.
import ./hearing { agree }
import ./lake { Lake }
import ./round { Boat }

// The boats of a winning arrangement. It doesn't matter which singer takes which.
pub type Win = List<Boat>

// Some boats that go together, and the options for the next one, which go with them all.
data Draft { boats: List<Boat>, options: List<Boat> }

pub fn all_wins(lake: Lake) -> List<Win> {
  var drafts: List<Draft> = [Draft { boats: [], options: possible_boats(lake) }]
  for _ in 0..lake.tune.phrases { drafts = drafts.flat_map(draft => draft.extensions(lake)) }
  drafts.map(draft => draft.boats)
}

// Every mooring, on every beat.
fn possible_boats(lake: Lake) -> List<Boat> {
  var boats = List<Boat>()
  for spot in lake.squares() {
    if lake.ground_at(spot) != :water { continue }
    for start in 0..lake.tune.beats() { boats.push(Boat { spot, start }) }
  }

  boats
}

fn Draft.extensions(self, lake: Lake) -> List<Draft> {
  List.filled_by(@options.size, at => @choose(lake, at))
}

// The earlier options are dropped, so that no win is found again in another order.
fn Draft.choose(self, lake: Lake, at: Size) -> Draft {
  require at < @options.size

  chosen = @options[at]
  Draft {
    boats: @boats + [chosen],
    options: @options[at + 1..].filter(other => go_together(lake, chosen, other)),
  }
}

fn go_together(lake: Lake, first: Boat, second: Boat) -> Bool {
  first.spot != second.spot and agree(lake, first, second)
}
