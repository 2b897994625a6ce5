// The settings that are being edited, and the update that follows from them.
import ./examples
import ./rollout { Rollout }

pub var chosen = examples.larger_version
pub live played = Rollout(@chosen)
