// The keyboard's shortcuts. Those of the player are the same as a video player's.
import widgets/shortcuts { Command }

import ./plan
import ./player

type Shortcut = step_back | play | step_forward | undo | redo

const commands = [
  Command { id: Shortcut.step_back, label: "Step back", keys: "j" },
  Command { id: Shortcut.play, label: "Play or pause", keys: "k" },
  Command { id: Shortcut.step_forward, label: "Step forward", keys: "l" },
  Command { id: Shortcut.undo, label: "Undo", keys: "mod+z" },
  Command { id: Shortcut.redo, label: "Redo", keys: "mod+shift+z" },
]

var listener = shortcuts.Listener()

pub fn is_undo_or_redo(event: KeyEvent) -> Bool {
  commands.any(it => it.id is :undo | :redo and shortcuts.keys_of(event) == it.keys)
}

pub fn press(event: KeyEvent) {
  // A field's own undo only knows what was typed, and may take back another field's entry.
  in_text_field = event.in_text_field and not is_undo_or_redo(event)
  shortcut = @listener.press(KeyEvent { ..event, in_text_field }, commands) else return
  match shortcut {
    :step_back => player.seek(player.position - 1)
    :play => player.toggle()
    :step_forward => player.seek(player.position + 1)
    :undo => plan.go_back()
    :redo => plan.go_forward()
  }
}
