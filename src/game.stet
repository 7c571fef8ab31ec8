// One sitting: a puzzle for every lake, and what each command does to them.
import ./command { Command }
import ./hearing
import ./hints { Hints }
import ./history { History, Snapshot }
import ./lake { Spot }
import ./lakes
import ./puzzle { Puzzle }
import ./round { Beat, Boat, Refusal, Round, Singer }

pub type Game { pub readonly puzzles: List<Puzzle>, pub readonly current: Size }
  claim @current < @puzzles.size
  claim every pub method { keeps_score(old self, self) }
  claim every pub method { keeps_counts(old self, self) }

// A lake is marked exactly if it was marked before, or its boats now win.
pub spec fn keeps_score(before: Game, after: Game) -> Bool {
  after.puzzles.size == before.puzzles.size and every index, puzzle in after.puzzles {
    puzzle.was_won == (before.puzzles[index].was_won or hearing.wins(puzzle.round))
  }
}

// A lake's count of hints never falls, and never changes once that lake is won.
pub spec fn keeps_counts(before: Game, after: Game) -> Bool {
  after.puzzles.size == before.puzzles.size and every index, puzzle in after.puzzles {
    (was, now) = (before.puzzles[index].hints.count, puzzle.hints.count)
    if puzzle.was_won { now == was } else { now >= was }
  }
}

pub type Objection = not_singing | ashore(Singer) | no_such_lake | no_next_lake | nothing_to_undo

pub fn Game.new() -> Game {
  claim result.current == 0 and every puzzle in result.puzzles { not puzzle.was_won }
  claim result.puzzles.size == lakes.all.size
  claim every puzzle in result.puzzles { puzzle.hints.step == 0 and puzzle.hints.count == 0 }
  claim every puzzle in result.puzzles { puzzle.history.earlier.is_empty() }
  claim every index, puzzle in result.puzzles {
    puzzle.round.lake == lakes.all[index] and every entry in puzzle.round.boats { entry is none }
  }

  Game { puzzles: lakes.all.map(lake => Puzzle(lake)), current: 0 }
}

pub fn Game.here(self) -> read Puzzle { @puzzles[@current] }

pub fn Game.round(self) -> read Round { @here().round }

// Whether the rules allow a command now.
pub spec fn Game.allows(self, command: Command) -> Bool {
  round = @puzzles[@current].round
  beats = round.lake.tune.beats()
  match command {
    :moor(singer, spot, start) => singer < round.boats.size
      and round.is_free_for(singer, spot)
      and if start is some(beat) { 0 <= beat < beats }
    :beat(singer, beat) => is_moored(round, singer) and 0 <= beat < beats
    :lift(singer) => is_moored(round, singer)
    :mend(singer) => singer < round.boats.size
    :undo => not @puzzles[@current].history.earlier.is_empty()
    :lake(number) => 1 <= number <= @puzzles.size
    :next => @current < @puzzles.size - 1
    :hint | :clear | :look | :lakes | :help | :quit => true
  }
}

spec fn is_moored(round: Round, singer: Singer) -> Bool {
  singer < round.boats.size and round.boats[singer] is not none
}

// All that an allowed command does to the boats, the hints, the changes that are remembered, and
// which lake the player is on.
pub spec fn is_carried_out(command: Command, before: Game, after: Game) -> Bool {
  after.current == destination(command, before.current)
    and after.puzzles.size == before.puzzles.size
    and every index, was in before.puzzles {
      now = after.puzzles[index]
      if index == before.current { puzzle_obeys(command, was, now) } else { now == was }
    }
}

spec fn destination(command: Command, here: Int) -> Int {
  match command {
    :lake(number) => number - 1
    :next => here + 1
    else => here
  }
}

// What a command does on the lake where it's given.
spec fn puzzle_obeys(command: Command, before: Puzzle, after: Puzzle) -> Bool {
  boats_obey(command, before.round, after.round, before.history)
    and hints_obey(command, before, after)
    and history_obeys(command, before, after)
}

spec fn boats_obey(command: Command, before: Round, after: Round, history: History) -> Bool {
  match command {
    :moor(singer, spot, start) => after.is_unchanged_but_for(singer, before)
      and singer < after.boats.size
      and after.boats[singer] is some(boat)
      and boat.spot == spot
      and boat.start == match (start, before.boats[singer]) {
        (some(beat), _) => beat
        (none, some(was)) => was.start
        (none, none) => 0
      }
    :beat(singer, beat) => after.is_unchanged_but_for(singer, before)
      and singer < after.boats.size
      and after.boats[singer] is some(boat)
      and boat.spot == before.boats[singer]?.spot
      and boat.start == beat
    :lift(singer) => after.is_unchanged_but_for(singer, before) and not is_moored(after, singer)
    :clear => after.lake == before.lake and every entry in after.boats { entry is none }
    :undo => after.lake == before.lake and history.earlier.last()?.boats == after.boats
    :mend(_) | :hint | :look | :lakes | :lake(_) | :next | :help | :quit => after == before
  }
}

// The numbers that the player is promised. They're stated apart from the code's `last_step` and
// `max_changes`, so that a slip in one of those fails the proof, and doesn't change the claim too.
const promised_hint_steps = 3
const promised_undos = 100

spec fn hints_obey(command: Command, before: Puzzle, after: Puzzle) -> Bool {
  (was, now) = (before.hints, after.hints)
  if command is :hint and not hearing.wins(before.round) and was.step < promised_hint_steps {
    is_counted = not before.was_won and was.count < u64.max_value()
    now.step == was.step + 1
      and if is_counted { now.count == was.count + 1 } else { now.count == was.count }
  } else if command is :undo {
    before.history.earlier.last()?.hint_step == now.step and now.count == was.count
  } else if after.round.boats != before.round.boats {
    now.step == 0 and now.count == was.count
  } else {
    now == was
  }
}

spec fn history_obeys(command: Command, before: Puzzle, after: Puzzle) -> Bool {
  (was, now) = (before.history.earlier, after.history.earlier)
  if command is :undo {
    was.size > 0 and now == was[..was.size - 1]
  } else if is_change(command, before, after) {
    latest = Snapshot { boats: before.round.boats, hint_step: before.hints.step }
    now == was.last_items(promised_undos - 1) + [latest]
  } else {
    now == was
  }
}

spec fn is_change(command: Command, before: Puzzle, after: Puzzle) -> Bool {
  (command is :moor(_, _, _) | :beat(_, _) | :lift(_) | :clear)
    and after.round.boats != before.round.boats
}

// Fails with an Objection or a Refusal. The commands that only show something change nothing.
pub fn Game.apply(edit self, command: Command) {
  claim succeeds == (old self).allows(command)
  claim if succeeds { is_carried_out(command, old self, self) }
  claim if fails { self == old self }

  if command is :moor(singer, _, _) | :beat(singer, _) | :lift(singer) | :mend(singer) {
    if singer >= @round().boats.size { fail Objection.not_singing }
  }

  edit puzzle = @puzzles[@current]
  match command {
    :moor(singer, spot, start) => {
      moored = puzzle.round.boats[singer]
      puzzle.make(:moor(singer, boat_at(spot, start else moored?.start else 0)))
    }
    :beat(singer, start) => {
      moored = puzzle.round.boats[singer] else fail Objection.ashore(singer)
      puzzle.make(:moor(singer, boat_at(moored.spot, start)))
    }
    :lift(singer) => {
      if puzzle.round.boats[singer] is none { fail Objection.ashore(singer) }
      puzzle.make(:lift(singer))
    }
    :clear => puzzle.make(:clear)
    :undo => if not puzzle.undo() { fail Objection.nothing_to_undo }
    :hint => puzzle.advance_hint()
    :lake(number) => {
      if not 1 <= number <= @puzzles.size { fail Objection.no_such_lake }
      @current = number - 1
    }
    :next => {
      if @current + 1 == @puzzles.size { fail Objection.no_next_lake }
      @current += 1
    }
    :mend(_) | :look | :lakes | :help | :quit => {}
  }
}

fn boat_at(spot: Spot, beat: Int) -> Boat {
  start = Beat.of(beat) else fail Refusal.no_such_beat
  Boat { spot, start }
}

// Trying a move costs nothing: whatever moves a boat, `undo` is accepted and puts every lake back,
// with its hint's step and count.
pub fn is_safe_to_try(game: Game, command: Command) -> Bool {
  claim result

  var tried = copy game
  tried.apply(command) catch _ { return tried == game }
  if command is :undo or tried.rounds() == game.rounds() { return true }
  tried.apply(:undo) catch _ { return false }
  tried.rounds() == game.rounds()
    and tried.hints() == game.hints()
    and tried.current == game.current
}

fn Game.rounds(self) -> List<Round> { @puzzles.map(puzzle => puzzle.round) }

fn Game.hints(self) -> List<Hints> { @puzzles.map(puzzle => puzzle.hints) }
