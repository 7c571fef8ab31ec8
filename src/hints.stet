// How much the player has been told on one lake.

pub const last_step = 3

pub type HintStep = Int where 0 <= it <= last_step

// `step` is the latest one shown since the boats changed, or 0 if there's been none.
pub data Hints { step: HintStep = 0 }

pub fn Hints.advance(edit self) {
  if @step == last_step { return }
  @step += 1
}
