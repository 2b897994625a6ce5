import widgets/tooltips

import ./plan
import ./player
import ./stage { Stage }
import ./timeline { Timeline, Transport }

view Page() {
  <main class="flow">
    <h1>"Rolling Deployment Settings"</h1>
    if plan.has_bad_link {
      <p class="alert warning bad-link" role="alert">
        "The settings in this link couldn't be read, so this is an example."
      </p>
    }
    <Transport/>
    <Stage chosen={plan.chosen} frame={player.frame}/>
    <Timeline/>
    <tooltips.Tooltips/>
  </main>
}
