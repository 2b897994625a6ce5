// The fields that the settings are made of. Each one refuses a bad entry, and keeps its value.
import icons { Icon }
import widgets/toasts

import ./entry { Scale }
import ./plan

pub view CountField(label: Str, count: Int, low: Int, high: Int, on.change: Int) {
  <Stepper
    label={label}
    number={count}
    scale={Scale { measure: :count, low, high }}
    on.change={on.change(value)}
  />
}

pub view MemoryField(label: Str, mib: Int, low: Int, high: Int, on.change: Int) {
  <Stepper
    label={label}
    number={mib}
    scale={Scale { measure: :memory, low, high }}
    on.change={on.change(value)}
  />
}

// An entry takes effect as it's typed. If it waited for the focus to leave, the page would shift
// under the very click that took the focus.
view Stepper(label: Str, number: Int, scale: Scale, on.change: Int) {
  var typed: Text? = none
  var before_typing: plan.Checkpoint? = none

  // Each key starts again from the checkpoint, so "101" doesn't leave 10 behind, and Undo takes
  // back the whole entry.
  fn try_entry(text: Str) {
    @typed = text
    if @before_typing is some(saved) {
      plan.restore(saved)
    } else {
      @before_typing = plan.checkpoint()
    }

    if scale.parse(text) is some(parsed) { on.change(parsed) }
  }

  fn end_entry() {
    if @typed is some(text) and scale.parse(text) is none {
      toasts.show("{label}: enter {scale.advice()}.", kind: :error)
    }

    (@typed, @before_typing) = (none, none)
  }

  fn step_to(next: Int?) {
    end_entry()
    if next is some(stepped) { on.change(stepped) }
  }

  // The buttons stay out of the Tab order, since the arrow keys do the same in the field.
  <div class="stepper">
    <button
      class="ghost icon"
      tabindex="-1"
      aria-label="Lower: {label}"
      disabled={scale.below(number) is none}
      on.click={step_to(scale.below(number))}
    >
      <Icon name={icons.minus}/>
    </button>
    <input
      aria-label={label}
      inputmode="decimal"
      autocomplete="off"
      value={@typed else scale.text(number)}
      on.input={try_entry(value)}
      on.blur={end_entry()}
      on.keydown.enter={end_entry()}
      on.keydown.up.prevent={step_to(scale.above(number))}
      on.keydown.down.prevent={step_to(scale.below(number))}
    />
    <button
      class="ghost icon"
      tabindex="-1"
      aria-label="Raise: {label}"
      disabled={scale.above(number) is none}
      on.click={step_to(scale.above(number))}
    >
      <Icon name={icons.plus}/>
    </button>
  </div>
}

// One line of the settings, with its name on the left and its fields on the right.
pub view Setting(label: Str, hint: Str = "", is_blocking: Bool = false, children: view()) {
  <div class="setting" class.blocking={is_blocking}>
    <div class="words">
      <span class="label">
        {label}
        if is_blocking { <BlockingMark/> }
      </span>
      if not hint.is_empty() { <small>{hint}</small> }
    </div>
    children()
  </div>
}

pub view BlockingMark() {
  <span class="mark" role="img" aria-label="Blocks the update" data-tip="This blocks the update">
    <Icon name={icons.octagon_alert}/>
  </span>
}
