// Writes the settings as the query of an address, and reads them back. Nothing in it needs
// escaping.
import ./machines { in_drawn_order }
import ./settings {
  Amount, Copies, CopiesToday, CopyMemory, Cores, Cpu, Limit, Machine, MachineGib, Machines, Memory,
  Name, Settings, Spread, Zone, cpu_per_core, mib_per_gib, usual_cores,
}

pub fn write(chosen: Settings) -> Text {
  machines = chosen.machines.map(write_machine).join("_")
  var query = "name={chosen.name}&copies={chosen.copies}"
  query += "&old={chosen.old_memory}&new={chosen.new_memory}"
  query += "&oldcpu={chosen.old_cpu}&newcpu={chosen.new_cpu}"
  query += "&lead={chosen.max_lead}"
  if chosen.is_one_per_machine { query += "&alone=yes" }
  if chosen.is_unlucky { query += "&unlucky=yes" }
  query += "&machines={machines}"
  query += "&extra={write_limit(chosen.extra)}&missing={write_limit(chosen.missing)}"

  // A number that's cut short is still a number, so this ends with a word, which `lead` requires.
  "{query}&spread={chosen.spread.name}"
}

fn write_machine(machine: Machine) -> Text {
  today = machine.copies_today.map(count => "-{count}") else ""
  "{machine.zone.name}-{machine.gib}-{machine.other_memory}-{machine.cores}-{machine.other_cpu}{today}"
}

fn write_limit(limit: Limit) -> Text {
  if limit.unit == :percent { "pc{limit.amount}" } else { "{limit.amount}" }
}

const setting_names = [
  "name", "copies", "old", "new", "oldcpu", "newcpu", "lead", "alone", "unlucky", "machines",
  "extra", "missing", "spread",
]

// Other sites add tracking codes. Anything else that they add can't be told from damage.
fn is_ignored(part: Str) -> Bool {
  name = part.cut('=').0
  part.is_empty() or name.starts_with("utm_") or name.ends_with("clid")
}

// Returns none unless every part is a valid setting or is ignored, since a guess would show a
// different update. A setting that's given twice has its last value.
pub fn parse(query: Str) -> Settings? {
  var parts = Map<Text, Text>()
  for part in query.split('&') {
    if is_ignored(part) { continue }
    (name, value) = part.cut('=')
    if not setting_names.has(name) { return none }
    parts[name] = value else ""
  }

  if parts.has("lead") and not parts.has("spread") { return none }

  Settings {
    name: try Name.of(parts.get("name") else "service"),
    machines: try parse_machines(try parts.get("machines")),
    copies: try Copies.of(try parts.get("copies")?.to_int()),
    old_memory: try CopyMemory.of(try parts.get("old")?.to_int()),
    new_memory: try CopyMemory.of(try parts.get("new")?.to_int()),
    old_cpu: try Cpu.of(try (parts.get("oldcpu") else "0").to_int()),
    new_cpu: try Cpu.of(try (parts.get("newcpu") else "0").to_int()),
    spread: try Spread.from_name(parts.get("spread") else "prefer"),
    max_lead: try Copies.of(try (parts.get("lead") else "1").to_int()),
    is_one_per_machine: try parse_switch(parts.get("alone") else "no"),
    extra: try parse_limit(try parts.get("extra")),
    missing: try parse_limit(try parts.get("missing")),
    is_unlucky: try parse_switch(parts.get("unlucky") else "no"),
  }
}

// Whether a query can't be read, though there's something in it to read.
pub fn is_damaged(query: Str) -> Bool {
  not query.split('&').list().all(is_ignored) and parse(query) is none
}

expect is_damaged(each("name=api&copi", "copies=0", "copy=2&machines=a-4-0"))
expect not is_damaged(each("", "utm_name=mail"))

fn parse_switch(text: Str) -> Bool? {
  match text {
    "yes" => true
    "no" => false
    else => none
  }
}

fn parse_limit(text: Str) -> Limit? {
  if text.strip_prefix("pc") is some(number) {
    return Limit { amount: try Amount.of(try number.to_int()), unit: :percent }
  }

  Limit { amount: try Amount.of(try text.to_int()) }
}

// A link may list its zones in any order.
fn parse_machines(text: Str) -> Machines? {
  var listed = List<Machine>()
  for part in text.split('_') { listed.push(try parse_machine(part)) }
  Machines.of(in_drawn_order(listed))
}

fn parse_machine(text: Str) -> Machine? {
  parts = text.split('-').list()
  [zone, size, other_mib, ..] = parts else return none
  gib = try MachineGib.of(try size.to_int())
  other_memory = try Memory.of(try other_mib.to_int())
  (cores, other_cpu) = match parts[3..] {
    // Links had only three parts before CPU was counted.
    [] => (usual_cores(gib), 0)
    [count, thousandths] | [count, thousandths, _] =>
      (try Cores.of(try count.to_int()), try Cpu.of(try thousandths.to_int()))
    else => return none
  }

  copies_today: CopiesToday? = if parts.get(5) is some(count) {
    try CopiesToday.of(try count.to_int())
  } else {
    none
  }

  if other_memory > gib * mib_per_gib or other_cpu > cores * cpu_per_core { return none }
  Machine { zone: try Zone.from_name(zone), gib, other_memory, cores, other_cpu, copies_today }
}
