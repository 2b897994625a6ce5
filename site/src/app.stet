import icons { Icon }
import widgets/toasts
import widgets/tooltips

import ./limit_map { LimitMap }
import ./panel { Panel }
import ./plan
import ./player
import ./stage { Stage }
import ./timeline { Timeline, Transport }
import ./toolbar { Toolbar }
import ./verdict { Fixes, Verdict }

view Page() {
  <div class="app">
    <header>
      <h1><Icon name={icons.layers}/>"Rolling Deployment Settings"</h1>
      <Toolbar/>
    </header>
    <Panel/>
    <main>
      if plan.has_bad_link {
        <p class="alert warning bad-link" role="alert">
          "The settings in this link couldn't be read, so this is an example."
        </p>
      }
      <Update/>
    </main>
    <toasts.ToastList/>
    <tooltips.Tooltips/>
  </div>
}

view Update() {
  <Verdict>
    if plan.played.outcome != :finishes { <Fixes/> }
  </Verdict>
  <section class="box" aria-label="The update, wave by wave">
    <Transport/>
    <Stage chosen={plan.chosen} frame={player.frame}/>
    <Timeline/>
  </section>
  if plan.played.outcome != :no_room { <LimitMap/> }
}
