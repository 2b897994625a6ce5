// What blocks an update and what would fix it. That can take hundreds of plays to find, so it's
// found once, for the verdict, the panel and the sheet to share.
import ./blockers { Blocker }
import ./fixes
import ./offer { Offer }
import ./rollout { Rollout }
import ./settings { LimitKind }

// Both lists are empty if the update finishes.
pub type Diagnosis { pub readonly blocked_by: List<Blocker>, pub readonly offers: List<Offer> }

pub fn Diagnosis.new(played: Rollout) -> Diagnosis {
  changes = fixes.find(played)
  Diagnosis {
    blocked_by: blockers.find(played, changes),
    offers: changes.map(change => Offer(change, played.settings)),
  }
}

// The least count to which this limit alone could be raised for the update to finish.
pub fn Diagnosis.least_raise(self, kind: LimitKind) -> Int? {
  fixes.raised_to(@offers.map(it => it.change), kind)
}
