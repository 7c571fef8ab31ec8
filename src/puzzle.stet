// One lake as the player has left it: its boats, whether it's been won, its hints and its history.
import ./hearing
import ./hints { Hints }
import ./history { History, Snapshot }
import ./lake { Lake }
import ./round { Boat, Round, Singer, is_arrangement }

pub type Puzzle {
  pub readonly round: Round,
  pub readonly was_won: Bool,  // This stays true, even if the boats move again.
  pub readonly hints: Hints,
  pub readonly history: History,
}
  claim every was in @history.earlier { is_arrangement(@round.lake, was.boats) }
  // No win goes unmarked.
  claim if hearing.wins(@round) { @was_won }

// What the player can do to the boats by hand.
pub type Change = moor(Singer, Boat) | lift(Singer) | clear

pub fn Puzzle.new(take lake: Lake) -> Puzzle {
  Puzzle { round: Round(lake), was_won: false, hints: Hints {}, history: History() }
}

// Fails with a Refusal. It only counts as a change if it leaves the boats different.
pub fn Puzzle.make(edit self, change: Change) {
  require if change is :moor(singer, _) | :lift(singer) { singer < @round.boats.size }

  before = Snapshot { boats: @round.boats, hint_step: @hints.step }
  match change {
    :moor(singer, boat) => @round.moor(singer, boat)
    :lift(singer) => @round.lift(singer)
    :clear => @round = Round(@round.lake)
  }

  if @round.boats == before.boats { return }
  @history.remember(before)
  @hints.start_again()
  if hearing.is_won(@round) { @was_won = true }
}

// Returns false if there's nothing to take back.
pub fn Puzzle.undo(edit self) -> Bool {
  before = @history.take_back() else return false
  @round.put_back(before.boats)
  @hints.put_back(before.hint_step)
  if hearing.is_won(@round) { @was_won = true }
  true
}

// Boats that win need no hint, so asking for one then takes no step.
pub fn Puzzle.advance_hint(edit self) {
  if not hearing.is_won(@round) { @hints.advance(is_free: @was_won) }
}
