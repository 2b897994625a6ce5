import icons { Icon }
import widgets/tabs
import widgets/toasts
import widgets/tooltips

import ./keys
import ./limit_map { LimitMap }
import ./panel { Panel }
import ./plan
import ./player
import ./sheet { Sheet }
import ./stage { Stage }
import ./timeline { Timeline, Transport }
import ./toolbar { Toolbar }
import ./verdict { Fixes, Verdict }

table Screen | label: Str {
  update     | "The update"
  sheet      | "Settings sheet"
}

var screen = Screen.update

view Page() {
  <div class="app" on.keydown={keys.press(event)}>
    <header>
      <h1><Icon name={icons.layers}/>"Rolling Deployment Settings"</h1>
      <tabs.Tabs
        id="screens"
        aria-label="Screens"
        items={Screen.all}
        selected={@screen}
        on.select={@screen = value}
      >
        view label(item) { {item.label} }
      </tabs.Tabs>
      <Toolbar/>
    </header>
    <Panel/>
    <main>
      if plan.has_bad_link {
        <p class="alert warning bad-link" role="alert">
          "The settings in this link couldn't be read, so this is an example."
        </p>
      }
      <tabs.Panel id="screens" class="screen">
        match @screen {
          :update => <Update/>
          :sheet => <Sheet/>
        }
      </tabs.Panel>
    </main>
    <toasts.ToastList/>
    <tooltips.Tooltips/>
  </div>
}

view Update() {
  <Verdict>
    if plan.played.outcome != :finishes { <Fixes/> }
  </Verdict>
  <section class="box" aria-label="The update, wave by wave">
    <Transport/>
    <Stage chosen={plan.chosen} frame={player.frame}/>
    <Timeline/>
  </section>
  if plan.played.outcome != :no_room { <LimitMap/> }
}
