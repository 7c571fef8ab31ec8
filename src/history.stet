// The changes that the player can still take back on one lake.
import ./round { Boat }

pub const max_changes = 100

// `earlier` has the boats as they lay before each change, with the oldest first.
pub type History { pub readonly earlier: List<List<Boat?>> }
  claim @earlier.size <= max_changes

pub fn History.new() -> History { History { earlier: [] } }

pub fn History.remember(edit self, take boats: List<Boat?>) {
  if @earlier.size == max_changes { @earlier.remove(0) }
  @earlier.push(boats)
}

// Forgets the latest change, and returns the boats as they lay before it.
pub fn History.take_back(edit self) -> List<Boat?>? { @earlier.pop() }
