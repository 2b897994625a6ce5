// The fields that the settings are made of. Each one refuses a bad entry, and keeps its value.
import icons { Icon }
import widgets/toasts

import ./entry { Scale }
import ./keys
import ./plan
import ./settings { Name }

pub view CountField(label: Str, count: Int, low: Int, high: Int, on.change: Int) {
  <Stepper
    label={label}
    number={count}
    scale={Scale { measure: :count, low, high }}
    on.change={on.change(value)}
  />
}

// A count from 0, which shows "Any" while it's empty.
pub view OptionalCountField(label: Str, count: Int?, high: Int, on.change: Int, on.clear) {
  <Stepper
    label={label}
    number={count}
    scale={Scale { measure: :count, low: 0, high, may_be_empty: true }}
    on.change={on.change(value)}
    on.clear={on.clear()}
  />
}

pub view MemoryField(label: Str, mib: Int, low: Int, high: Int, on.change: Int) {
  <Stepper
    label={label}
    number={mib}
    scale={Scale { measure: :memory, low, high }}
    on.change={on.change(value)}
  />
}

pub view CpuField(label: Str, cpu: Int, high: Int, on.change: Int) {
  <Stepper
    label={label}
    number={cpu}
    scale={Scale { measure: :cpu, low: 0, high }}
    on.change={on.change(value)}
  />
}

// An entry takes effect as it's typed. If it waited for the focus to leave, the page would shift
// under the very click that took the focus.
helper typing() {
  pub var text: Text? = none
  var complaint: Text? = none
  var before: plan.Checkpoint? = none

  // Each key starts again from the checkpoint, so "101" doesn't leave 10 behind, and Undo takes
  // back the whole entry.
  pub fn start_over(typed: Str, is_valid: Bool, advice: Str) {
    @text = typed
    @complaint = if is_valid { none } else { advice }
    if @before is some(saved) { plan.restore(saved) } else { @before = plan.checkpoint() }
  }

  pub fn end() {
    if @complaint is some(complaint) { toasts.show(complaint, kind: :error) }
    forget()
  }

  fn forget() { (@text, @complaint, @before) = (none, none, none) }

  // The page goes on to undo the entry, unless it changed nothing and there's only text to take
  // back.
  pub fn press(event: KeyEvent) {
    if event.key == "Enter" { end() }
    if not keys.is_undo_or_redo(event) { return }
    if @before is some(saved) and saved.chosen == plan.chosen {
      event.prevent_default()
      event.stop_propagation()
    }

    forget()
  }

  // A field gets no blur when its popover or drawer closes.
  task end_when_removed {
    on_exit(() => end())
    await sleep(forever)
  }
}

pub view NameField(name: Str, on.change: Name) {
  live draft = typing()

  fn try_entry(text: Str) {
    parsed = Name.of(text.trim())
    @draft.start_over(
      text,
      parsed is not none,
      "A name has 1 to 63 lowercase letters, digits and inner hyphens.",
    )
    if parsed is some(valid) { on.change(valid) }
  }

  <input
    value={@draft.text else name}
    on.input={try_entry(value)}
    on.blur={@draft.end()}
    on.keydown={@draft.press(event)}
  />
}

view Stepper(label: Str, number: Int?, scale: Scale, on.change: Int, on.clear) {
  live draft = typing()

  // An empty field is one step below its lowest number.
  live above: Int? = if number is some(now) { scale.above(now) } else { scale.low }
  live below: Int? = if number is some(now) { scale.below(now) } else { none }
  live is_empty_below = scale.may_be_empty and number == scale.low

  fn try_entry(text: Str) {
    parsed = scale.parse(text)
    is_emptied = scale.may_be_empty and text.is_blank()
    @draft.start_over(text, parsed is not none or is_emptied, "{label}: enter {scale.advice()}.")
    if parsed is some(valid) { on.change(valid) } else if is_emptied { on.clear() }
  }

  fn step_to(next: Int?) {
    @draft.end()
    if next is some(stepped) { on.change(stepped) }
  }

  fn step_down() {
    is_emptied = @is_empty_below
    step_to(@below)
    if is_emptied { on.clear() }
  }

  // The buttons stay out of the Tab order, since the arrow keys do the same in the field.
  <div class="stepper">
    <button
      class="ghost icon"
      tabindex="-1"
      aria-label="Lower: {label}"
      disabled={@below is none and not @is_empty_below}
      on.click={step_down()}
    >
      <Icon name={icons.minus}/>
    </button>
    <input
      aria-label={label}
      inputmode="decimal"
      autocomplete="off"
      placeholder={if scale.may_be_empty { "Any" } else { none }}
      value={@draft.text else number.map(it => scale.text(it)) else ""}
      on.input={try_entry(value)}
      on.blur={@draft.end()}
      on.keydown={@draft.press(event)}
      on.keydown.up.prevent={step_to(@above)}
      on.keydown.down.prevent={step_down()}
    />
    <button
      class="ghost icon"
      tabindex="-1"
      aria-label="Raise: {label}"
      disabled={@above is none}
      on.click={step_to(@above)}
    >
      <Icon name={icons.plus}/>
    </button>
  </div>
}

// One line of the settings, with its name on the left and its fields on the right.
pub view Setting(label: Str, hint: Str = "", is_blocking: Bool = false, children: view()) {
  <div class="setting" class.blocking={is_blocking}>
    <div class="words">
      <span class="label">
        {label}
        if is_blocking { <BlockingMark/> }
      </span>
      if not hint.is_empty() { <small>{hint}</small> }
    </div>
    children()
  </div>
}

pub view BlockingMark() {
  <span class="mark" role="img" aria-label="Blocks the update" data-tip="This blocks the update">
    <Icon name={icons.octagon_alert}/>
  </span>
}
