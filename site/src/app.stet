import widgets/tooltips

import ./plan
import ./player
import ./stage { Stage }
import ./timeline { Timeline, Transport }

view Page() {
  <main class="flow">
    <h1>"Rolling Deployment Settings"</h1>
    <Transport/>
    <Stage chosen={plan.chosen} frame={player.frame}/>
    <Timeline/>
    <tooltips.Tooltips/>
  </main>
}
