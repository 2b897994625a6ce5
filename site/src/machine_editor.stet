// The list of machines by zone, where each one opens to be resized or removed.
import icons { Icon }
import widgets/menus

import ./controls { CountField, CpuField, MemoryField, OptionalCountField, Setting }
import ./machines
import ./plan
import ./settings {
  Machine, cpu_per_core, max_copies, max_cores, max_machine_gib, max_machines, mib_per_gib,
}
import ./steady_popover { SteadyPopover }
import ./words

pub view MachineEditor() {
  live is_full = plan.chosen.machines.size == max_machines

  for zone in plan.played.last().fleet.zones() {
    <div class="zone-row">
      <span>"Zone {zone.letter}"</span>
      <div class="chips">
        for at, machine in plan.chosen.machines key at {
          if machine.zone != zone { continue }
          <MachineChip
            at={at}
            name={words.machine_name(plan.chosen.machines, at)}
            machine={machine}
          />
        }
        <button
          class="small icon ghost"
          aria-label="Add a machine to zone {zone.letter}"
          data-tip="Add a machine"
          disabled={@is_full}
          on.click={plan.change(it => machines.add(edit it.machines, zone))}
        >
          <Icon name={icons.plus}/>
        </button>
      </div>
    </div>
  }
  if @is_full {
    <small class="muted">"The page draws up to {max_machines} machines."</small>
  } else if machines.unused_zone(plan.chosen.machines) is some(zone) {
    <button
      class="link add-zone"
      on.click={plan.change(it => machines.add(edit it.machines, zone))}
    >
      "Add a zone"
    </button>
  }
}

view MachineChip(at: Int, name: Str, machine: Machine) {
  fn remove() {
    menus.close_popover()
    plan.change(it => machines.remove(edit it.machines, at))
  }

  fn copy_to_all() {
    menus.close_popover()
    plan.change(it => machines.make_alike(edit it.machines, copy it.machines[at]))
  }

  <SteadyPopover class="small" aria-label="Edit {name}" popup_label="Settings of {name}">
    view label() { <b>{name}</b>"{machine.gib} GiB" }
    <div class="machine-form">
      <b>"Machine {name}"</b>
      <Setting label="Size in GiB">
        <CountField
          label="Size in GiB"
          count={machine.gib}
          low={max(machine.other_memory.ceil_div(mib_per_gib), 1)}
          high={max_machine_gib}
          on.change={plan.change(it => it.machines[at].gib = value)}
        />
      </Setting>
      <Setting label="Other work" hint="Memory that's taken">
        <MemoryField
          label="Other work"
          mib={machine.other_memory}
          low={0}
          high={machine.capacity(:memory)}
          on.change={plan.change(it => it.machines[at].other_memory = value)}
        />
      </Setting>
      <Setting label="Cores">
        <CountField
          label="Cores"
          count={machine.cores}
          low={max(machine.other_cpu.ceil_div(cpu_per_core), 1)}
          high={max_cores}
          on.change={plan.change(it => it.machines[at].cores = value)}
        />
      </Setting>
      <Setting label="Other work's CPU">
        <CpuField
          label="Other work's CPU"
          cpu={machine.other_cpu}
          high={machine.capacity(:cpu)}
          on.change={plan.change(it => it.machines[at].other_cpu = value)}
        />
      </Setting>
      <Setting label="Copies today">
        <OptionalCountField
          label="Copies today"
          count={machine.copies_today}
          high={max_copies}
          on.change={plan.change(it => it.machines[at].copies_today = value)}
          on.clear={plan.change(it => it.machines[at].copies_today = none)}
        />
      </Setting>
      <div class="row">
        <button class="small" on.click={copy_to_all()}>"Make all like this"</button>
        <button
          class="small ghost danger end"
          disabled={plan.chosen.machines.size == 1}
          on.click={remove()}
        >
          "Remove"
        </button>
      </div>
    </div>
  </SteadyPopover>
}
