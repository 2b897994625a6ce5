// A popover follows its button, which any change to the page may move. This one stays where it is
// from the first press or key in it, so that the next press lands on the same control.
import browser
import widgets/menus

data Place { left: F64, top: F64, width: F64, height: F64 }

pub view SteadyPopover(label: view(), popup_label: Str, children: view(), ...button) {
  var held: Place? = none

  // The press that opens the popover finds no panel, and so lets go of the last one's place.
  fn hold(frame: HTMLElement) {
    if frame.query_selector(".floating-panel") is some(panel) {
      box = panel.get_bounding_client_rect()
      @held = @held
        else Place { left: box.left, top: box.top, width: box.width, height: box.height }
    } else {
      @held = none
    }
  }

  // These capture each event, to measure before a control has changed anything.
  fn listen(frame: HTMLElement) {
    frame.on_click(_ => hold(frame), capture: true)
    frame.on_keydown(_ => hold(frame), capture: true)
    frame.on_input(_ => hold(frame), capture: true)
  }

  <div
    class="frame"
    class.held={@held is not none}
    style.--held-left="{@held?.left else 0.0}px"
    style.--held-top="{@held?.top else 0.0}px"
    style.--held-width="{@held?.width else 0.0}px"
    style.--held-height="{@held?.height else 0.0}px"
    on.mount={listen(element)}
  >
    <menus.Popover label={label} popup_label={popup_label} ...>children()</menus.Popover>
  </div>
}
