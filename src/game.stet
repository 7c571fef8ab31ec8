// One sitting: the boats on every lake, and what each command does to them.
import ./command { Command }
import ./hearing
import ./lake { Spot }
import ./lakes
import ./round { Beat, Boat, Refusal, Round, Singer }

// `won` marks the lakes that have been won in this sitting, even if their boats have moved since.
pub type Game {
  pub readonly rounds: List<Round>,
  pub readonly won: List<Bool>,
  pub readonly current: Size,
}
  claim @current < @rounds.size and @won.size == @rounds.size

pub type Objection = not_singing | ashore(Singer) | no_such_lake | no_next_lake

pub fn Game.new() -> Game {
  rounds = lakes.all.map(lake => Round(lake))
  Game { won: List.filled(rounds.size, false), rounds, current: 0 }
}

pub fn Game.round(self) -> read Round { @rounds[@current] }

// Fails with an Objection or a Refusal. The commands that only show something do nothing here.
pub fn Game.apply(edit self, command: Command) {
  claim if fails { self == old self }

  match command {
    :moor(singer, spot, start) => {
      moored = @boat_of(singer)
      @moor(singer, spot, start else moored?.start else 0)
    }
    :beat(singer, start) => {
      boat = @boat_of(singer) else fail Objection.ashore(singer)
      @moor(singer, boat.spot, start)
    }
    :lift(singer) => {
      if @boat_of(singer) is none { fail Objection.ashore(singer) }
      @rounds[@current].lift(singer)
    }
    :mend(singer) => { _ = @boat_of(singer) }  // This only checks that they sing here.
    :clear => @rounds[@current] = Round(@round().lake)
    :lake(number) => {
      if not 1 <= number <= @rounds.size { fail Objection.no_such_lake }
      @current = number - 1
    }
    :next => {
      if @current + 1 == @rounds.size { fail Objection.no_next_lake }
      @current += 1
    }
    :look | :lakes | :help | :quit => {}
  }
}

// Returns none for a singer who's ashore, and fails for one who has no part on this lake.
fn Game.boat_of(self, singer: Singer) -> Boat? {
  if singer >= @round().boats.size { fail Objection.not_singing }
  @round().boats[singer]
}

fn Game.moor(edit self, singer: Singer, spot: Spot, beat: Int) {
  require singer < @round().boats.size

  start = Beat.of(beat) else fail Refusal.no_such_beat
  @rounds[@current].moor(singer, Boat { spot, start })
  if hearing.is_won(@round()) { @won[@current] = true }
}
