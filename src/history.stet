// The changes that the player can still take back on one lake.
import ./hints { HintStep }
import ./round { Boat }

pub const max_changes = 100

// All that `undo` puts back.
pub data Snapshot { boats: List<Boat?>, hint_step: HintStep }

// `earlier` has the lake as it was before each change, with the oldest first.
pub type History { pub readonly earlier: List<Snapshot> }
  claim @earlier.size <= max_changes

pub fn History.new() -> History { History { earlier: [] } }

pub fn History.remember(edit self, take before: Snapshot) {
  if @earlier.size == max_changes { @earlier.remove(0) }
  @earlier.push(before)
}

// Forgets the latest change, and returns the lake as it was before it.
pub fn History.take_back(edit self) -> Snapshot? { @earlier.pop() }
