// Plays the same update under other pairs of limits.
import ./rollout { Rollout }
import ./settings { Limit, Settings }

pub type Result = stalls | needs_luck | finishes
pub data Trial { key extra: Int, result: Result, waves: Int }

// Small counts matter the most, and beyond those a few shares of the whole are enough.
pub fn counts_to_try(copies: Int) -> List<Int> {
  var counts = List<Int>()
  (twentieth, tenth) = (max(copies / 20, 3), max(copies / 10, 4))
  for count in [0, 1, 2, twentieth, tenth, copies / 4, copies / 2, copies] {
    if (counts.last() else -1) < count <= copies { counts.push(count) }
  }

  counts
}

expect counts_to_try(1) == [0, 1]
expect counts_to_try(12) == [0, 1, 2, 3, 4, 6, 12]
expect counts_to_try(100) == [0, 1, 2, 5, 10, 25, 50, 100]

pub fn with_limits(chosen: Settings, extra: Int, missing: Int) -> Settings {
  Settings { ..chosen, extra: Limit { amount: extra }, missing: Limit { amount: missing } }
}

pub fn row(chosen: Settings, missing: Int) -> List<Trial> {
  counts_to_try(chosen.copies).map(extra => {
    played = Rollout(with_limits(chosen, extra, missing))
    Trial { extra, result: result_of(played), waves: played.last().wave }
  })
}

fn result_of(played: Rollout) -> Result {
  if played.outcome != :finishes { return :stalls }
  if played.needs_luck() { :needs_luck } else { :finishes }
}
