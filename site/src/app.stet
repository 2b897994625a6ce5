import widgets/tooltips

import ./examples
import ./rollout { Rollout }
import ./stage { Stage }
import ./words

live played = Rollout(examples.larger_version)

view Page() {
  <main class="flow">
    <h1>"Rolling Deployment Settings"</h1>
    <p>{words.caption(@played.last(), @played.outcome)}</p>
    <Stage chosen={@played.settings} frame={@played.last()}/>
    <tooltips.Tooltips/>
  </main>
}
