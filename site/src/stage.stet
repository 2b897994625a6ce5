// Draws one moment of the update: the zones, their machines, and the copies on each.
import ./blockers
import ./blocks { Block, Kind }
import ./host { Host }
import ./rollout { Frame }
import ./settings { Settings }
import ./words

// With more machines than this, each is drawn narrower.
const most_wide_machines = 7

pub view Stage(chosen: Settings, frame: Frame) {
  live tallest = chosen.machines.map(it => it.capacity(:memory)).max() else 1
  live needed = if frame.step == :before { chosen.old_memory } else { chosen.new_memory }
  live version = blockers.version_at(frame)
  live refusals = blockers.refusals(chosen, frame)

  // At limits of zero, an update stalls with no copy waiting.
  live is_stalled = frame.step == :end and frame.fleet.new_serving() < chosen.copies
  live is_refused = (frame.waiting > 0 or @is_stalled) and @refusals.all(it => not it.is_empty())

  <div class="stage" class.dense={chosen.machines.size > most_wide_machines}>
    for zone in frame.fleet.zones() {
      <section class="zone" aria-label="Zone {zone.letter}">
        <h3>"Zone {zone.letter} " <span>{words.copies(frame.fleet.copies_in(zone))}</span></h3>
        <div class="machines">
          for at, held in frame.fleet.hosts key at {
            if held.machine.zone != zone { continue }
            <MachineTank
              name={words.machine_name(chosen.machines, at)}
              held={held}
              tallest={@tallest}
              reasons={if @is_refused { words.reasons(@refusals[at], held, @version) } else { [] }}
            />
          }
        </div>
      </section>
    }
  </div>
  <div class="key">
    <Legend/>
    if frame.waiting > 0 { <Waiting count={frame.waiting} memory={@needed}/> }
  </div>
}

pub view Legend() {
  <ul class="legend" aria-label="Colors">
    for kind in Kind.all {
      <li><span class="swatch is-{kind.name}"></span>{kind.label}</li>
    }
    <li><span class="swatch is-unplaced"></span>"No place"</li>
  </ul>
}

fn percent(part: Int, whole: Int) -> F64 { F64(part * 100) / F64(whole) }

fn describe(block: Block) -> Text {
  times = if block.count > 1 { "{block.count} × " } else { "" }
  "{block.kind.label}, {times}{words.memory(block.memory)}"
}

// All machines are drawn to one scale, which is set by the `tallest`.
view MachineTank(name: Str, held: Host, tallest: Int, reasons: List<Text>) {
  live layout = blocks.lay_out(held, tallest)

  <div class="machine" role="group" aria-label="Machine {name}">
    <div class="bay">
      <ul class="tank" style.height="{percent(held.machine.capacity(:memory), tallest)}%">
        for at, block in @layout.blocks key blocks.id_at(@layout.blocks, at) {
          <li
            class="block is-{block.kind.name}"
            class.band={block.is_band}
            style.bottom="{percent(block.bottom, @layout.height)}%"
            style.height="{percent(block.size, @layout.height)}%"
            aria-label={describe(block)}
            data-tip={describe(block)}
          >
            if block.has_label(tallest) {
              <p><b>{block.kind.label}</b><span>{words.memory(block.memory)}</span></p>
            }
          </li>
        }
      </ul>
    </div>
    <p class="name"><b>{name}</b>" {held.machine.gib} GiB"</p>
    <p class="free">"{words.free_memory(held.free(:memory))} free"</p>
    if blocks.needs_tally(held, tallest) {
      <Tally held={held}/>
    }
    <div class="reasons">
      for reason in reasons { <span class="badge danger">{reason}</span> }
    </div>
  </div>
}

view Tally(held: Host) {
  <ul class="tally" aria-label="Copies">
    for (kind, count) in blocks.tally(held) key kind {
      <li><span class="swatch is-{kind.name}"></span>"{count} {kind.label.lower_ascii()}"</li>
    }
  </ul>
}

const most_waiting_drawn = 4

view Waiting(count: Int, memory: Int) {
  <div class="waiting">
    <b>"Nowhere to go"</b>
    for _ in 0..min(count, most_waiting_drawn) {
      <span class="homeless">{words.memory(memory)}</span>
    }
    if count > most_waiting_drawn { <span>"and {count - most_waiting_drawn} more"</span> }
  </div>
}
