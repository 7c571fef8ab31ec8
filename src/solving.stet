// Finds every way to win a lake.
import ./hearing { agree, sound_well }
import ./lake { Lake }
import ./round { Boat }

// The boats of a winning arrangement. It doesn't matter which singer takes which.
pub type Win = List<Boat>

pub spec fn is_win(lake: Lake, boats: [Boat]) -> Bool {
  boats.size == lake.tune.phrases and is_faultless(lake, boats)
}

spec fn is_faultless(lake: Lake, boats: [Boat]) -> Bool {
  (every boat in boats { is_possible(lake, boat) }) and every i in 0..boats.size {
    every j in 0..boats.size { i == j or are_compatible(lake, boats[i], boats[j]) }
  }
}

spec fn is_possible(lake: Lake, boat: Boat) -> Bool {
  lake.ground_at(boat.spot) == :water and boat.start < lake.tune.beats()
}

spec fn are_compatible(lake: Lake, first: Boat, second: Boat) -> Bool {
  first.spot != second.spot
    and every listener in lake.listeners { sound_well(lake.tune, first, second, listener) }
}

pub spec fn includes(whole: [Boat], boats: [Boat]) -> Bool {
  every boat in boats { whole.has(boat) }
}

// Some boats that go together, and the options for the next one, which go with them all.
data Draft { boats: List<Boat>, options: List<Boat> }

spec fn Draft.is_valid(self, lake: Lake) -> Bool {
  is_faultless(lake, @boats) and every option in @options {
    is_possible(lake, option) and every boat in @boats {
      are_compatible(lake, boat, option) and are_compatible(lake, option, boat)
    }
  }
}

spec fn Draft.leads_to(self, win: [Boat]) -> Bool {
  includes(win, @boats) and every boat in win { @boats.has(boat) or @options.has(boat) }
}

// Whether these are all wins, and every win is among them with its boats in some order.
pub spec fn are_all_wins(lake: Lake, wins: [Win]) -> Bool {
  (every found in wins { is_win(lake, found) }) and every win: Win {
    if is_win(lake, win) {
      any found in wins { includes(found, win) }
    }
  }
}

pub fn all_wins(lake: Lake) -> List<Win> {
  claim are_all_wins(lake, result)

  var drafts: List<Draft> = [Draft { boats: [], options: possible_boats(lake) }]

  for size in 0..lake.tune.phrases {
    invariant every draft in drafts { draft.is_valid(lake) and draft.boats.size == size }
    invariant every win: Win {
      if is_win(lake, win) {
        any draft in drafts { draft.leads_to(win) }
      }
    }

    drafts = drafts.flat_map(draft => draft.extensions(lake))
  }

  prove every draft in drafts {
    every win: Win {
      if is_win(lake, win) and draft.leads_to(win) { includes(draft.boats, win) }
    }
  } by {
    only_a_full_part_is_whole(lake, draft.boats, win)
  }

  drafts.map(draft => draft.boats)
}

proof fn only_a_full_part_is_whole(lake: Lake, boats: [Boat], win: [Boat]) {
  require is_faultless(lake, boats), is_faultless(lake, win), includes(win, boats)
  claim includes(boats, win) == (boats.size == win.size)

  pigeonhole(boats, boat => boat, win)
  if includes(boats, win) { pigeonhole(win, boat => boat, boats) }
}

// Every mooring, on every beat.
fn possible_boats(lake: Lake) -> List<Boat> {
  claim every boat: Boat { result.has(boat) == is_possible(lake, boat) }

  var boats = List<Boat>()
  squares = lake.squares()
  for at, spot in squares {
    invariant every boat: Boat {
      boats.has(boat) == (is_possible(lake, boat) and squares[..at].has(boat.spot))
    }

    if lake.ground_at(spot) != :water { continue }
    spec before = boats
    for start in 0..lake.tune.beats() {
      invariant every boat: Boat {
        boats.has(boat) == (before.has(boat) or (boat.spot == spot and boat.start < start))
      }

      boats.push(Boat { spot, start })
    }
  }

  boats
}

fn Draft.extensions(self, lake: Lake) -> List<Draft> {
  claim if @is_valid(lake) {
    every next in result { next.is_valid(lake) and next.boats.size == @boats.size + 1 }
  }

  claim every win: Win {
    if @is_valid(lake) and is_win(lake, win) and @leads_to(win) and @boats.size < win.size {
      any next in result { next.leads_to(win) }
    }
  }

  longer = List.filled_by(@options.size, at => @choose(lake, at))
  prove every win: Win {
    if @is_valid(lake) and is_win(lake, win) and @leads_to(win) and @boats.size < win.size {
      any next in longer { next.leads_to(win) }
    }
  } by {
    only_a_full_part_is_whole(lake, @boats, win)
    prove @options.find_where(option => win.has(option)) is some(at) and longer[at].leads_to(win)
  }

  longer
}

// The earlier options are dropped, so that no win is found again in another order.
fn Draft.choose(self, lake: Lake, at: Size) -> Draft {
  require at < @options.size
  claim result.boats.size == @boats.size + 1
  claim if @is_valid(lake) { result.is_valid(lake) }
  claim every win: Win {
    if is_win(lake, win)
        and @leads_to(win)
        and win.has(@options[at])
        and (every i in 0..at { not win.has(@options[i]) }) {
      result.leads_to(win)
    }
  }

  chosen = @options[at]
  Draft {
    boats: @boats + [chosen],
    options: @options[at + 1..].filter(other => go_together(lake, chosen, other)),
  }
}

fn go_together(lake: Lake, first: Boat, second: Boat) -> Bool {
  claim result == are_compatible(lake, first, second)
  claim result == are_compatible(lake, second, first)

  first.spot != second.spot and agree(lake, first, second)
}
