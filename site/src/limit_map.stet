// A map of buttons that shows what each pair of limits would do, and picks one.
import icons { Icon }

import ./plan
import ./trials { Trial }

pub view LimitMap() {
  live counts = trials.counts_to_try(plan.chosen.copies)

  // The limits are left out, so that picking a square doesn't play them all again.
  live base = trials.with_limits(plan.chosen, 0, 0)
  live rows = @counts.map(missing => (missing, trials.row(@base, missing)))

  <section class="box" aria-label="Other limits">
    <div>
      <h2>"What would other limits do?"</h2>
      <p class="muted">
        "Each square is this update played through with a different pair. Pick one to use it."
      </p>
    </div>
    <div class="map" style.--columns={@counts.size}>
      <span></span>
      for extra in @counts { <b class="column">"{extra} extra"</b> }
      for (missing, row) in @rows key missing { <Row missing={missing} row={row}/> }
    </div>
    if @rows.any(((_, row)) => row.any(it => it.result == :needs_luck)) {
      <p class="muted note">
        <Icon name={icons.dices}/>"marks one that stalls if the old copies stop in another order."
      </p>
    }
  </section>
}

view Row(missing: Int, row: List<Trial>) {
  <span class="heading">
    <b>"{missing} missing"</b>
    <small>"keeps {(plan.chosen.copies - missing) * 100 / plan.chosen.copies}%"</small>
  </span>
  for trial in row {
    <button
      class="plain square {trial.result.name}"
      aria-label="{trial.extra} extra and {missing} missing: {summary(trial)}{if trial.result == :needs_luck { ", with luck" } else { "" }}"
      style.--speed={1.0 / F64(max(trial.waves, 1))}
      aria-pressed={
        trial.extra == plan.chosen.extra_copies() and missing == plan.chosen.missing_copies()
      }
      on.click={plan.choose(trials.with_limits(plan.chosen, trial.extra, missing))}
    >
      if trial.result == :needs_luck { <Icon name={icons.dices}/> }
      {summary(trial)}
    </button>
  }
}

fn summary(trial: Trial) -> Text {
  if trial.result == :stalls { "stalls" } else { trial.waves.with_noun("wave", "waves") }
}
