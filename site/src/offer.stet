// All that the page says of a fix: its words, and its warnings on a button and on the sheet.
import ./fixes { Change }
import ./rollout { Rollout }
import ./settings { Machine, Settings, Zone }
import ./words

// What each warning adds to a fix's words, in this order. On a button, luck has a mark in place of
// words. A new warning needs a row here, and a case in `applies_to`.
table Warning | on_button: Str        | spoken: Str           | on_sheet: Str {
  outage      | " (causes an outage)" | " (causes an outage)" | " (causes an outage)"
  luck        | ""                    | ", with luck"         | " (stalls in another order)"
}

// `fixed` is the update as it goes once the fix is picked. One with an outage stops all the old
// copies at once, so it never needs luck too.
fn Warning.applies_to(self, fixed: Rollout) -> Bool {
  match self {
    :outage => fixed.has_outage()
    :luck => fixed.needs_luck()
  }
}

fn warnings_for(change: Change, chosen: Settings) -> List<Warning> {
  spec changed = change.applied_to(chosen)

  // A change that works needs no luck exactly if the update finishes in both orders.
  claim if Rollout(changed).outcome == :finishes {
    result.has(:luck) != every is_unlucky: Bool {
      Rollout(Settings { ..changed, is_unlucky }).outcome == :finishes
    }
  }

  fixed = Rollout(change.applied_to(chosen))
  Warning.all.filter(it => it.applies_to(fixed))
}

// A fix as it's offered.
pub type Offer { pub readonly change: Change, description: Text, warnings: List<Warning> }

pub fn Offer.new(change: Change, chosen: Settings) -> Offer {
  Offer { change, description: describe(change, chosen), warnings: warnings_for(change, chosen) }
}

pub fn Offer.needs_luck(self) -> Bool { @warnings.has(:luck) }

pub fn Offer.on_button(self) -> Text { @description + @warnings.map(it => it.on_button).join("") }
pub fn Offer.spoken(self) -> Text { @description + @warnings.map(it => it.spoken).join("") }
pub fn Offer.on_sheet(self) -> Text { @description + @warnings.map(it => it.on_sheet).join("") }

fn describe(change: Change, chosen: Settings) -> Text {
  match change {
    :allow(kind, count) => "Allow {count} {kind.name}"
    :prefer_spread => "Only prefer an even spread"
    :share_machines => "Let copies share machines"
    :add_machines(like, added) => describe_added(words.machine_name(chosen.machines, like), added)
    :grow_machines(gib) => "Grow small machines to {gib} GiB"
    :grow_cores(count) => "Grow small machines to {words.cores(count)}"
    :shrink_memory(mib) => "Cut memory to {words.memory(mib)}"
    :shrink_cpu(cpu) => "Cut CPU to {words.cpu(cpu)}"
    :run_fewer(count) => "Run {words.copies(count)}"
  }
}

fn describe_added(model: Str, added: [Machine]) -> Text {
  what = "Add {words.machines(added.size)} like {model}"
  zones = Zone.all.filter(zone => added.any(it => it.zone == zone))
  if zones is [only] { return "{what} to zone {only.letter}" }
  shares = zones.map(zone => "{added.count(it => it.zone == zone)} to zone {zone.letter}")
  "{what}: {words.listed(shares)}"
}
