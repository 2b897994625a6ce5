// The settings that are being edited, and the update that follows from them. They're kept in the
// page's address, so a reload or a shared link shows the same update.

import router
import extra/undo
import widgets/menus

import ./diagnosis { Diagnosis }
import ./examples
import ./link
import ./player
import ./rollout { Rollout }
import ./settings { Settings }

fn query() -> Text { Window.address().cut('#').0.cut('?').1 else "" }

pub var chosen = link.parse(query()) else examples.larger_version
pub var has_bad_link = link.is_damaged(query())
pub var history = undo.History<Settings>.new()
pub live played = Rollout(@chosen)

// The service's name is left out, so that typing it doesn't look for the fixes again.
live unnamed = Settings { ..@chosen, name: "service" }
pub live diagnosis = Diagnosis(Rollout(@unnamed))

pub fn change(make_change: fn(edit Settings)) {
  var next = copy @chosen
  make_change(edit next)
  choose(next)
}

pub fn choose(next: Settings) {
  if next == @chosen { return }
  @history.record(@chosen)
  @chosen = next
  show_chosen()
}

pub fn go_back() {
  before = @chosen
  if @history.undo(edit @chosen) { show_step_from(before) }
}

pub fn go_forward() {
  before = @chosen
  if @history.redo(edit @chosen) { show_step_from(before) }
}

// A machine's form belongs to a position in the list, which may now be another machine's.
fn show_step_from(before: Settings) {
  if step_replaced_machines(before, @chosen) { menus.close_popover() }
  show_chosen()
}

// The history doesn't record what kind of change a step was, so this infers whether it added or
// removed a machine, which changes the list of zones, or opened an example, which is the only way
// to change the machines and other settings at once.
fn step_replaced_machines(before: Settings, now: Settings) -> Bool {
  if before.machines == now.machines { return false }
  before.machines.map(it => it.zone) != now.machines.map(it => it.zone)
    or Settings { ..now, machines: before.machines } != before
}

pub type Checkpoint { pub readonly chosen: Settings, history: undo.History<Settings> }

pub fn checkpoint() -> Checkpoint { Checkpoint { chosen: @chosen, history: @history } }

pub fn restore(saved: Checkpoint) {
  (@chosen, @history) = (saved.chosen, saved.history)
  show_chosen()
}

fn show_chosen() {
  @has_bad_link = false
  player.reset()
  update_address()
}

// Browsers refuse to change the address as fast as a held arrow key changes a setting.
const address_pause = 350ms

action update_address() {
  skip if running

  var written = ""
  while written != link.write(@chosen) {
    written = link.write(@chosen)
    router.replace(Href.on_this_site("/?{written}") else panic("a link is always plain"))
    await sleep(address_pause)
  }
}
