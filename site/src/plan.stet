// The settings that are being edited, and the update that follows from them. They're kept in the
// page's address, so a reload or a shared link shows the same update.

import ./examples
import ./link
import ./rollout { Rollout }

fn query() -> Text { Window.address().cut('#').0.cut('?').1 else "" }

pub var chosen = link.parse(query()) else examples.larger_version
pub var has_bad_link = query().contains("copies=") and link.parse(query()) is none
pub live played = Rollout(@chosen)
