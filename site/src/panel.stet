// The panel in which the settings are chosen.
import ./blockers { Blocker }
import ./controls { BlockingMark, CountField, CpuField, MemoryField, Setting }
import ./machine_editor { MachineEditor }
import ./plan
import ./settings { Limit, Spread, Unit, max_copies, max_cpu, max_memory }
import ./words

fn is_named(blocker: Blocker) -> Bool { plan.diagnosis.blocked_by.has(blocker) }

pub view Panel() {
  <div class="panel">
    <p class="muted">
      "Describe a service and its machines, and see whether its next update can finish."
    </p>
    <Service/>
    <Changeover/>
    <section tabindex="-1">
      <h2>
        "Machines" if is_named(:memory) or is_named(:cpu) { <BlockingMark/> }
      </h2>
      <MachineEditor/>
    </section>
    <Placement/>
  </div>
}

view Service() {
  live is_today = plan.played.outcome == :no_room

  <section>
    <h2>"Service"</h2>
    <Setting label="Number of copies" is_blocking={is_named(:copies)}>
      <CountField
        label="Number of copies"
        count={plan.chosen.copies}
        low={1}
        high={max_copies}
        on.change={plan.change(it => it.copies = value)}
      />
    </Setting>
    <Setting label="Old copy's memory" is_blocking={is_named(:memory) and @is_today}>
      <MemoryField
        label="Old copy's memory"
        mib={plan.chosen.old_memory}
        low={1}
        high={max_memory}
        on.change={plan.change(it => it.old_memory = value)}
      />
    </Setting>
    <Setting label="New copy's memory" is_blocking={is_named(:memory) and not @is_today}>
      <MemoryField
        label="New copy's memory"
        mib={plan.chosen.new_memory}
        low={1}
        high={max_memory}
        on.change={plan.change(it => it.new_memory = value)}
      />
    </Setting>
    <Setting label="Old copy's CPU" is_blocking={is_named(:cpu) and @is_today}>
      <CpuField
        label="Old copy's CPU"
        cpu={plan.chosen.old_cpu}
        high={max_cpu}
        on.change={plan.change(it => it.old_cpu = value)}
      />
    </Setting>
    <Setting label="New copy's CPU" is_blocking={is_named(:cpu) and not @is_today}>
      <CpuField
        label="New copy's CPU"
        cpu={plan.chosen.new_cpu}
        high={max_cpu}
        on.change={plan.change(it => it.new_cpu = value)}
      />
    </Setting>
  </section>
}

view Changeover() {
  <section class="changeover">
    <h2>"During the changeover"</h2>
    <LimitSetting
      label="Extra"
      limit={plan.chosen.extra}
      whole={plan.chosen.extra_copies()}
      is_blocking={is_named(:extra)}
      on.amount={plan.change(it => it.extra.amount = value)}
      on.unit={plan.change(it => it.count_extra_in(value))}
    />
    <LimitSetting
      label="Missing"
      limit={plan.chosen.missing}
      whole={plan.chosen.missing_copies()}
      is_blocking={is_named(:missing)}
      on.amount={plan.change(it => it.missing.amount = value)}
      on.unit={plan.change(it => it.count_missing_in(value))}
    />
  </section>
}

view LimitSetting(
  label: Str,
  limit: Limit,
  whole: Int,
  is_blocking: Bool,
  on.amount: Int,
  on.unit: Unit,
) {
  <Setting label={label} hint="up to {words.copies(whole)}" is_blocking={is_blocking}>
    <CountField label={label} count={limit.amount} low={0} high={100} on.change={on.amount(value)}/>
    <select aria-label="{label} is counted in" value={limit.unit} on.change={on.unit(value)}>
      <option value="copies">"copies"</option>
      <option value="percent">"%"</option>
    </select>
  </Setting>
}

view Placement() {
  <section>
    <h2>"Placement"</h2>
    <Setting label="Zone spread" is_blocking={is_named(:spread)}>
      <select
        aria-label="Zone spread"
        value={plan.chosen.spread}
        on.change={plan.change(it => it.spread = value)}
      >
        for spread in Spread.all { <option value={spread.name}>{spread.label}</option> }
      </select>
    </Setting>
    if plan.chosen.spread == :strict {
      <Setting label="Largest lead" hint="over the emptiest zone" is_blocking={is_named(:spread)}>
        <CountField
          label="Largest lead"
          count={plan.chosen.max_lead}
          low={1}
          high={max_copies}
          on.change={plan.change(it => it.max_lead = value)}
        />
      </Setting>
    }
    <label>
      <Setting label="One copy per machine" is_blocking={is_named(:sharing)}>
        <input
          type="checkbox"
          role="switch"
          aria-label="One copy per machine"
          checked={plan.chosen.is_one_per_machine}
          on.change={plan.change(it => it.is_one_per_machine = checked)}
        />
      </Setting>
    </label>
    <label>
      <Setting label="Unlucky order" hint="Old copies stop where it helps least">
        <input
          type="checkbox"
          role="switch"
          aria-label="Unlucky order"
          checked={plan.chosen.is_unlucky}
          on.change={plan.change(it => it.is_unlucky = checked)}
        />
      </Setting>
    </label>
  </section>
}
