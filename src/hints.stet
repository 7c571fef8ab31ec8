// How much the player has been told on one lake.

pub const last_step = 3

pub type HintStep = Int where 0 <= it <= last_step

// `step` is the latest one shown, or 0 for none.
pub data Hints { step: HintStep = 0, count: u64 = 0 }

pub fn Hints.advance(edit self, is_free: Bool) {
  if @step == last_step { return }
  @step += 1

  // No sitting is long enough to fill the count, but even then it mustn't fall or crash the game.
  if not is_free and @count < u64.max_value() { @count += 1 }
}

pub fn Hints.start_again(edit self) { @step = 0 }

// Returns to a step that was reached before. The hints that were counted since stay counted.
pub fn Hints.put_back(edit self, step: HintStep) { @step = step }
