// Draws one moment of the update: the zones, their machines, and the copies on each.
import ./blocks { Block, Kind }
import ./host { Host }
import ./refusals
import ./rollout { Frame }
import ./settings { Resource, Settings }
import ./words

// With more machines than this, each is drawn narrower.
const most_wide_machines = 7

pub view Stage(chosen: Settings, frame: Frame) {
  live largest_memory = chosen.machines.map(it => it.capacity(:memory)).max() else 1
  live version = refusals.version_at(frame)
  live by_machine = refusals.by_machine(chosen, frame)

  // At limits of zero, an update stalls with no copy waiting.
  live is_stalled = frame.step == :end and frame.fleet.new_serving() < chosen.copies
  live is_refused = (frame.waiting > 0 or @is_stalled) and @by_machine.all(it => not it.is_empty())

  <div
    class="stage"
    class.dense={chosen.machines.size > most_wide_machines}
    class.with-cpu={chosen.counts_cpu()}
  >
    for zone in frame.fleet.zones() {
      <section class="zone" aria-label="Zone {zone.letter}">
        <h3>"Zone {zone.letter} " <span>{words.copies(frame.fleet.copies_in(zone))}</span></h3>
        <div class="machines">
          for at, held in frame.fleet.hosts key at {
            if held.machine.zone != zone { continue }
            <MachineTank
              name={words.machine_name(chosen.machines, at)}
              held={held}
              largest_memory={@largest_memory}
              counts_cpu={chosen.counts_cpu()}
              reasons={
                if @is_refused { words.reasons(@by_machine[at], held, @version) } else { [] }
              }
            />
          }
        </div>
      </section>
    }
  </div>
  <div class="key">
    <Legend/>
    if frame.waiting > 0 {
      <Waiting count={frame.waiting} needs={words.needs(chosen, @version)}/>
    }
  </div>
}

pub view Legend() {
  <ul class="legend" aria-label="Colors">
    for kind in Kind.all {
      <li><span class="swatch is-{kind.name}"></span>{kind.label}</li>
    }
    <li><span class="swatch is-unplaced"></span>"No place"</li>
  </ul>
}

fn percent(part: Int, whole: Int) -> F64 { F64(part * 100) / F64(whole) }

fn describe(block: Block, resource: Resource) -> Text {
  times = if block.count > 1 { "{block.count} × " } else { "" }
  "{block.kind.label}, {times}{words.amount(resource, block.amount)}"
}

// All machines are drawn to one scale, which is set by the largest.
view MachineTank(
  name: Str,
  held: Host,
  largest_memory: Int,
  counts_cpu: Bool,
  reasons: List<Text>,
) {
  live layout = blocks.lay_out(held, :memory, largest_memory)

  <div class="machine" role="group" aria-label="Machine {name}">
    <div class="bay">
      <ul class="tank" style.height="{percent(held.machine.capacity(:memory), largest_memory)}%">
        for at, block in @layout.blocks key blocks.id_at(@layout.blocks, at) {
          <li
            class="block is-{block.kind.name}"
            class.band={block.is_band}
            style.bottom="{percent(block.bottom, @layout.height)}%"
            style.height="{percent(block.size, @layout.height)}%"
            aria-label={describe(block, :memory)}
            data-tip={describe(block, :memory)}
          >
            if block.has_label(largest_memory) {
              <p><b>{block.kind.label}</b><span>{words.memory(block.amount)}</span></p>
            }
          </li>
        }
      </ul>
      if counts_cpu { <Gauge held={held}/> }
    </div>
    <p class="name"><b>{name}</b>" {held.machine.gib} GiB"</p>
    if counts_cpu { <p class="cores">{words.cores(held.machine.cores)}</p> }
    <p class="free">"{words.free_memory(held.free(:memory))} free"</p>
    if counts_cpu { <p class="free">"{words.cpu(held.free(:cpu))} free"</p> }
    if blocks.needs_tally(held, largest_memory) {
      <Tally held={held}/>
    }
    <div class="reasons">
      for reason in reasons { <span class="badge danger">{reason}</span> }
    </div>
  </div>
}

// Each gauge has a scale of its own, at which its full height is its machine's cores.
view Gauge(held: Host) {
  live layout = blocks.lay_out(held, :cpu, held.machine.capacity(:cpu))

  <div class="gauge">
    <span aria-hidden="true">"CPU"</span>
    <ul aria-label="CPU, {words.cpu(held.used(:cpu))} used of {words.cores(held.machine.cores)}">
      for at, block in @layout.blocks key blocks.id_at(@layout.blocks, at) {
        <li
          class="slice is-{block.kind.name}"
          class.band={block.is_band}
          style.bottom="{percent(block.bottom, @layout.height)}%"
          style.height="{percent(block.size, @layout.height)}%"
          aria-label={describe(block, :cpu)}
          data-tip={describe(block, :cpu)}
        ></li>
      }
    </ul>
  </div>
}

view Tally(held: Host) {
  <ul class="tally" aria-label="Copies">
    for (kind, count) in blocks.tally(held) key kind {
      <li><span class="swatch is-{kind.name}"></span>"{count} {kind.label.lower_ascii()}"</li>
    }
  </ul>
}

const most_waiting_drawn = 4

view Waiting(count: Int, needs: Str) {
  <div class="waiting">
    <b>"Nowhere to go"</b>
    for _ in 0..min(count, most_waiting_drawn) {
      <span class="homeless">{needs}</span>
    }
    if count > most_waiting_drawn { <span>"and {count - most_waiting_drawn} more"</span> }
  </div>
}
