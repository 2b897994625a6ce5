import icons { Icon }
import widgets/dialog
import widgets/tabs
import widgets/toasts
import widgets/tooltips

import ./findings
import ./keys
import ./limit_map { LimitMap }
import ./panel { Panel }
import ./plan
import ./player
import ./sheet { Sheet }
import ./stage { Stage }
import ./timeline { Timeline, Transport }
import ./toolbar { Toolbar }
import ./verdict { FixButtons, Verdict }

table Screen | label: Str {
  update     | "The update"
  sheet      | "Settings sheet"
}

var screen = Screen.update

view Page() {
  <div class="app" on.keydown={keys.press(event)}>
    <header>
      <h1><Icon name={icons.layers}/>"Rolling Deployment Settings"</h1>
      <tabs.Tabs
        id="screens"
        aria-label="Screens"
        items={Screen.all}
        selected={@screen}
        on.select={@screen = value}
      >
        view label(item) { {item.label} }
      </tabs.Tabs>
      <Toolbar/>
    </header>
    <aside aria-label="Settings"><Panel/></aside>
    <main>
      if plan.has_bad_link {
        <p class="alert warning bad-link" role="alert">
          "The settings in this link couldn't be read, so this is an example."
        </p>
      }
      <tabs.Panel id="screens" class="screen">
        match @screen {
          :update => <Update/>
          :sheet => <Sheet/>
        }
      </tabs.Panel>
    </main>
    <PanelOnPhone/>
    <toasts.ToastList/>
    <tooltips.Tooltips/>
  </div>
}

view Update() {
  <Verdict>
    if plan.played.outcome != :finishes { <FixButtons/> }
  </Verdict>
  <section class="box" aria-label="The update, wave by wave">
    <Transport/>
    <Stage chosen={plan.chosen} frame={player.frame}/>
    <Timeline/>
  </section>
  if plan.played.outcome != :no_room { <LimitMap/> }
}

// A narrow screen has no room for the panel beside the drawing, so there it slides up over it.
view PanelOnPhone() {
  var is_open = false

  <button class="primary open-settings" on.click={@is_open = true}>
    <Icon name={icons.sliders_horizontal}/>"Change settings"
  </button>
  if @is_open {
    <dialog.Sheet
      class="drawer"
      side={:bottom}
      aria-label="Settings"
      on.close={@is_open = false}
      on.keydown={keys.press(event)}
    >
      <div class="drawer-bar">
        <b>{findings.headline(plan.played)}</b>
        <button on.click={@is_open = false}>"Done"</button>
      </div>
      <Panel/>
    </dialog.Sheet>
  }
}
