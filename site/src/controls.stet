// The fields that the settings are made of. Each one refuses a bad entry, and keeps its value.
import icons { Icon }
import widgets/toasts

import ./entry
import ./words

pub view CountField(label: Str, count: Int, low: Int, high: Int, on.change: Int) {
  fn enter(text: Str) {
    if text.trim().to_int() is some(number) and low <= number <= high {
      on.change(number)
    } else {
      toasts.show("{label}: enter a whole number from {low} to {high}.", kind: :error)
    }
  }

  <Stepper
    label={label}
    text="{count}"
    can_lower={count > low}
    can_raise={count < high}
    on.enter={enter(value)}
    on.step={on.change((count + value).clamp(low, high))}
  />
}

const memory_step = 256

pub view MemoryField(label: Str, mib: Int, low: Int, high: Int, on.change: Int) {
  live below = (mib - 1).floor_div(memory_step) * memory_step
  live above = (mib / memory_step + 1) * memory_step

  fn enter(text: Str) {
    if entry.parse_memory(text) is some(amount) and low <= amount <= high {
      on.change(amount)
    } else {
      range = "from {words.memory(low)} to {words.memory(high)}"
      toasts.show("{label}: enter an amount in MiB or GiB, {range}.", kind: :error)
    }
  }

  <Stepper
    label={label}
    text={words.memory(mib)}
    can_lower={@below >= low}
    can_raise={@above <= high}
    on.enter={enter(value)}
    on.step={on.change(if value < 0 { @below } else { @above })}
  />
}

// The buttons stay out of the Tab order, since the arrow keys do the same in the field.
view Stepper(
  label: Str,
  text: Str,
  can_lower: Bool,
  can_raise: Bool,
  on.enter: Text,
  on.step: Int,
) {
  <div class="stepper">
    <button
      class="ghost icon"
      tabindex="-1"
      aria-label="Lower: {label}"
      disabled={not can_lower}
      on.click={on.step(-1)}
    >
      <Icon name={icons.minus}/>
    </button>
    <input
      aria-label={label}
      inputmode="decimal"
      autocomplete="off"
      value={text}
      on.change={on.enter(value)}
      on.keydown.up.prevent={if can_raise { on.step(1) }}
      on.keydown.down.prevent={if can_lower { on.step(-1) }}
    />
    <button
      class="ghost icon"
      tabindex="-1"
      aria-label="Raise: {label}"
      disabled={not can_raise}
      on.click={on.step(1)}
    >
      <Icon name={icons.plus}/>
    </button>
  </div>
}

// One line of the settings, with its name on the left and its fields on the right.
pub view Setting(label: Str, hint: Str = "", is_blocking: Bool = false, children: view()) {
  <div class="setting" class.blocking={is_blocking}>
    <div class="words">
      <span class="label">
        {label}
        if is_blocking { <BlockingMark/> }
      </span>
      if not hint.is_empty() { <small>{hint}</small> }
    </div>
    children()
  </div>
}

pub view BlockingMark() {
  <span class="mark" role="img" aria-label="Blocks the update" data-tip="This blocks the update">
    <Icon name={icons.octagon_alert}/>
  </span>
}
