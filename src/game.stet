// One sitting: the boats on every lake, and what each command does to them.
import ./command { Command }
import ./hearing
import ./hints { Hints }
import ./history { History, Snapshot }
import ./lake { Spot }
import ./lakes
import ./round { Beat, Boat, Refusal, Round, Singer, is_arrangement }

// `won` marks the lakes that have been won in this sitting, even if their boats have moved since.
pub type Game {
  pub readonly rounds: List<Round>,
  pub readonly won: List<Bool>,
  pub readonly hints: List<Hints>,
  pub readonly histories: List<History>,
  pub readonly current: Size,
}
  claim @current < @rounds.size and @won.size == @rounds.size and @hints.size == @rounds.size
  claim @histories.size == @rounds.size
  claim every index in 0..@rounds.size {
    every was in @histories[index].earlier { is_arrangement(@rounds[index].lake, was.boats) }
  }
  // No win goes unmarked.
  claim every index in 0..@rounds.size {
    if hearing.wins(@rounds[index]) { @won[index] }
  }
  claim every pub method { keeps_score(old self, self) }
  claim every pub method { keeps_counts(old self, self) }

// A lake is marked exactly if it was marked before, or its boats now win.
pub spec fn keeps_score(before: Game, after: Game) -> Bool {
  after.won.size == before.won.size and every index in 0..after.won.size {
    after.won[index] == (before.won[index] or hearing.wins(after.rounds[index]))
  }
}

// A lake's count of hints never falls, and never changes once that lake is won.
pub spec fn keeps_counts(before: Game, after: Game) -> Bool {
  after.hints.size == before.hints.size and every index in 0..after.hints.size {
    (was, now) = (before.hints[index].count, after.hints[index].count)
    if after.won[index] { now == was } else { now >= was }
  }
}

pub type Objection = not_singing | ashore(Singer) | no_such_lake | no_next_lake | nothing_to_undo

pub fn Game.new() -> Game {
  claim result.current == 0 and not result.won.has(true)
  claim result.rounds.size == lakes.all.size
  claim every given in result.hints { given.step == 0 and given.count == 0 }
  claim every history in result.histories { history.earlier.is_empty() }
  claim every index, round in result.rounds {
    round.lake == lakes.all[index] and every entry in round.boats { entry is none }
  }

  rounds = lakes.all.map(lake => Round(lake))
  hints = List.filled(rounds.size, Hints {})
  histories = List.filled(rounds.size, History())
  Game { won: List.filled(rounds.size, false), rounds, hints, histories, current: 0 }
}

pub fn Game.round(self) -> read Round { @rounds[@current] }

// Whether the rules allow a command now.
pub spec fn Game.allows(self, command: Command) -> Bool {
  round = @rounds[@current]
  beats = round.lake.tune.beats()
  match command {
    :moor(singer, spot, start) => singer < round.boats.size
      and round.is_free_for(singer, spot)
      and if start is some(beat) { 0 <= beat < beats }
    :beat(singer, beat) => is_moored(round, singer) and 0 <= beat < beats
    :lift(singer) => is_moored(round, singer)
    :mend(singer) => singer < round.boats.size
    :undo => not @histories[@current].earlier.is_empty()
    :lake(number) => 1 <= number <= @rounds.size
    :next => @current < @rounds.size - 1
    :hint | :clear | :look | :lakes | :help | :quit => true
  }
}

spec fn is_moored(round: Round, singer: Singer) -> Bool {
  singer < round.boats.size and round.boats[singer] is not none
}

// All that an allowed command does to the boats, the hints, the changes that are remembered, and
// which lake the player is on.
pub spec fn is_carried_out(command: Command, before: Game, after: Game) -> Bool {
  here = before.current
  after.current == destination(command, here)
    and after.rounds.size == before.rounds.size
    and boats_obey(command, before.rounds[here], after.rounds[here], before.histories[here])
    and hints_obey(command, before, after)
    and history_obeys(command, before, after)
    and every other in 0..before.rounds.size {
      other == here
        or (after.rounds[other] == before.rounds[other]
          and after.hints[other] == before.hints[other]
          and after.histories[other] == before.histories[other])
    }
}

spec fn destination(command: Command, here: Int) -> Int {
  match command {
    :lake(number) => number - 1
    :next => here + 1
    else => here
  }
}

// What a command does on the lake where it's given.
spec fn boats_obey(command: Command, before: Round, after: Round, history: History) -> Bool {
  match command {
    :moor(singer, spot, start) => after.is_unchanged_but_for(singer, before)
      and singer < after.boats.size
      and after.boats[singer] is some(boat)
      and boat.spot == spot
      and boat.start == match (start, before.boats[singer]) {
        (some(beat), _) => beat
        (none, some(was)) => was.start
        (none, none) => 0
      }
    :beat(singer, beat) => after.is_unchanged_but_for(singer, before)
      and singer < after.boats.size
      and after.boats[singer] is some(boat)
      and boat.spot == before.boats[singer]?.spot
      and boat.start == beat
    :lift(singer) => after.is_unchanged_but_for(singer, before) and not is_moored(after, singer)
    :clear => after.lake == before.lake and every entry in after.boats { entry is none }
    :undo => after.lake == before.lake and history.earlier.last()?.boats == after.boats
    :mend(_) | :hint | :look | :lakes | :lake(_) | :next | :help | :quit => after == before
  }
}

spec fn hints_obey(command: Command, before: Game, after: Game) -> Bool {
  here = before.current
  was = before.hints[here]
  now = after.hints.get(here) else return false
  if command is :hint and not hearing.wins(before.rounds[here]) and was.step < 3 {
    is_counted = not before.won[here] and was.count < u64.max_value()
    now.step == was.step + 1
      and if is_counted { now.count == was.count + 1 } else { now.count == was.count }
  } else if command is :undo {
    before.histories[here].earlier.last()?.hint_step == now.step and now.count == was.count
  } else if after.rounds[here].boats != before.rounds[here].boats {
    now.step == 0 and now.count == was.count
  } else {
    now == was
  }
}

spec fn history_obeys(command: Command, before: Game, after: Game) -> Bool {
  here = before.current
  was = before.histories[here].earlier
  now = after.histories.get(here)?.earlier else return false
  if command is :undo {
    was.size > 0 and now == was[..was.size - 1]
  } else if is_change(command, before, after) {
    now
      == was.last_items(99)
        + [Snapshot { boats: before.rounds[here].boats, hint_step: before.hints[here].step }]
  } else {
    now == was
  }
}

spec fn is_change(command: Command, before: Game, after: Game) -> Bool {
  (command is :moor(_, _, _) | :beat(_, _) | :lift(_) | :clear)
    and after.rounds[before.current].boats != before.rounds[before.current].boats
}

// Fails with an Objection or a Refusal. The commands that only show something do nothing here.
pub fn Game.apply(edit self, command: Command) {
  claim succeeds == (old self).allows(command)
  claim if succeeds { is_carried_out(command, old self, self) }
  claim if fails { self == old self }

  here = @current
  before = Snapshot { boats: @rounds[here].boats, hint_step: @hints[here].step }
  match command {
    :moor(singer, spot, start) => {
      moored = @boat_of(singer)
      moor(edit @rounds[here], singer, spot, start else moored?.start else 0)
    }
    :beat(singer, start) => {
      boat = @boat_of(singer) else fail Objection.ashore(singer)
      moor(edit @rounds[here], singer, boat.spot, start)
    }
    :lift(singer) => {
      if @boat_of(singer) is none { fail Objection.ashore(singer) }
      @rounds[@current].lift(singer)
    }
    :mend(singer) => { _ = @boat_of(singer) }  // This only checks that they sing here.
    :hint => if not hearing.is_won(@round()) { @hints[here].advance(is_free: @won[here]) }
    :clear => @rounds[@current] = Round(@round().lake)
    :undo => {
      earlier = @histories[here].take_back() else fail Objection.nothing_to_undo
      @hints[here].step = earlier.hint_step
      @rounds[here].put_back(earlier.boats)
    }
    :lake(number) => {
      if not 1 <= number <= @rounds.size { fail Objection.no_such_lake }
      @current = number - 1
    }
    :next => {
      if @current + 1 == @rounds.size { fail Objection.no_next_lake }
      @current += 1
    }
    :look | :lakes | :help | :quit => {}
  }

  if @rounds[here].boats != before.boats {
    if hearing.is_won(@rounds[here]) { @won[here] = true }
    if command is not :undo {
      @hints[here].step = 0
      @histories[here].remember(before)
    }
  }
}

// Returns none for a singer who's ashore, and fails for one who has no part on this lake.
fn Game.boat_of(self, singer: Singer) -> Boat? {
  if singer >= @round().boats.size { fail Objection.not_singing }
  @round().boats[singer]
}

fn moor(edit round: Round, singer: Singer, spot: Spot, beat: Int) {
  require singer < round.boats.size

  start = Beat.of(beat) else fail Refusal.no_such_beat
  round.moor(singer, Boat { spot, start })
}

// Trying a move costs nothing: whatever moves a boat, `undo` is accepted and puts every lake back,
// with its hint's step and count.
pub fn is_safe_to_try(game: Game, command: Command) -> Bool {
  claim result

  var tried = copy game
  tried.apply(command) catch _ { return tried == game }
  if command is :undo or tried.rounds == game.rounds { return true }
  tried.apply(:undo) catch _ { return false }
  tried.rounds == game.rounds and tried.hints == game.hints and tried.current == game.current
}
