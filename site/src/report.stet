// What the settings sheet says, for the page to draw and as Markdown.
import fields

import ./diagnosis { Diagnosis }
import ./findings { Fact }
import ./offer { Offer }
import ./rollout { Frame, Rollout }
import ./settings { Limit, Settings }
import ./words

pub data Wave {
  number: Int,
  stopped: Int,
  started: Int,
  unplaced: Int,
  lowest: Int,
  peak: Int,
  updated: Int,
}

pub Wave is fields.Fields

// Whether a row gives the figures of these moments, which are all those of one wave.
spec fn sums_up(row: Wave, frames: [Frame]) -> Bool {
  frames.size > 0
    and row.stopped == frames.sum(it => it.fleet.stopping())
    and row.started == frames.sum(it => it.fleet.starting())
    and (every it in frames {
      row.lowest <= it.fleet.serving() and it.fleet.copies() <= row.peak
    })
    and (any it in frames { row.lowest == it.fleet.serving() })
    and (any it in frames { row.peak == it.fleet.copies() })
    and row.unplaced == frames[frames.size - 1].waiting
    and row.updated == frames[frames.size - 1].fleet.new_serving()
}

pub fn waves(played: Rollout) -> List<Wave> {
  spec chosen = played.settings

  // There's a row for each wave, in order, and none is left out.
  claim every at, row in result {
    row.number == at + 1 and sums_up(row, played.frames.filter(it => it.wave == at + 1))
  }

  claim every frame in played.frames { frame.wave <= result.size }

  // No row shows a limit broken, and the sheet's table has room for all of them on one page.
  claim every row in result {
    row.lowest >= chosen.copies - chosen.missing_copies()
      and row.peak <= chosen.copies + chosen.extra_copies()
  }

  claim result.size <= chosen.copies + 1

  List.filled_by(played.last().wave, at => summarize(played.frames.filter(it => it.wave == at + 1)))
}

fn summarize(frames: [Frame]) -> Wave {
  claim sums_up(result, frames) and result.number == frames[frames.size - 1].wave

  end = frames[frames.size - 1]
  Wave {
    number: end.wave,
    stopped: frames.sum(it => it.fleet.stopping()),
    started: frames.sum(it => it.fleet.starting()),
    unplaced: end.waiting,
    lowest: rollout.fewest_serving(frames),
    peak: rollout.most_copies(frames),
    updated: end.fleet.new_serving(),
  }
}

pub fn choices(chosen: Settings) -> List<Fact> {
  lead = if chosen.spread == :strict { ", leading by at most {chosen.max_lead}" } else { "" }
  var facts: List<Fact> = [
    Fact { label: "Number of copies", text: "{chosen.copies}" },
    Fact { label: "Old copy's memory", text: words.memory(chosen.old_memory) },
    Fact { label: "New copy's memory", text: words.memory(chosen.new_memory) },
  ]
  if chosen.counts_cpu() {
    facts.push(Fact { label: "Old copy's CPU", text: words.cpu(chosen.old_cpu) })
    facts.push(Fact { label: "New copy's CPU", text: words.cpu(chosen.new_cpu) })
  }

  facts + [
    Fact { label: "Extra copies", text: limit_text(chosen.extra, chosen.extra_copies()) },
    Fact { label: "Missing copies", text: limit_text(chosen.missing, chosen.missing_copies()) },
    Fact { label: "Zone spread", text: "{chosen.spread.label}{lead}" },
    Fact { label: "One copy per machine", text: yes_or_no(chosen.is_one_per_machine) },
    Fact { label: "Unlucky order", text: yes_or_no(chosen.is_unlucky) },
  ]
}

fn yes_or_no(is_on: Bool) -> Text {
  if is_on { "Yes" } else { "No" }
}

fn limit_text(limit: Limit, whole: Int) -> Text {
  if limit.unit == :percent { "Up to {whole} ({limit.amount}%)" } else { "Up to {whole}" }
}

// `before` and `after` are the copies on a machine at the update's first moment and its last.
pub data MachineRow {
  name: Text,
  memory: Text,
  other_memory: Text,
  cores: Int,
  other_cpu: Text,
  before: Int,
  after: Int,
}

pub MachineRow is fields.Fields

pub fn machine_rows(played: Rollout) -> List<MachineRow> {
  all = played.settings.machines
  List.filled_by(all.size, at => MachineRow {
    name: words.machine_name(all, at),
    memory: "{all[at].gib} GiB",
    other_memory: words.memory(all[at].other_memory),
    cores: all[at].cores,
    other_cpu: words.cpu(all[at].other_cpu),
    before: played.frames[0].fleet.hosts[at].copies(),
    after: played.last().fleet.hosts[at].copies(),
  })
}

// The same figures as a line for each machine.
pub fn machines(played: Rollout) -> List<Fact> {
  machine_rows(played).map(row => {
    var size = "{row.memory} with {row.other_memory} of other work"
    if played.settings.counts_cpu() {
      size += ", {words.cores(row.cores)} with {row.other_cpu} of other work"
    }

    Fact { label: row.name, text: "{size}, {row.before} → {words.copies(row.after)}" }
  })
}

pub fn assumptions(chosen: Settings) -> Text {
  counted = if chosen.counts_cpu() { "memory and CPU" } else { "memory" }
  "This is a model. It counts only {counted}, and assumes that every new copy becomes ready, "
    + "that a wave's copies stop and start together, and that no machine comes or goes. "
    + "It tries two orders of stopping old copies, and another order may stall."
}

pub fn markdown(played: Rollout, diagnosis: Diagnosis) -> Text {
  sections = [
    "# Settings sheet for {played.settings.name}",
    section(findings.headline(played), findings.figures(played).map(fact_line)),
    section("Blocked by", findings.blocking(played, diagnosis).map(fact_line)),
    section("Fix it", fix_lines(played, diagnosis.offers)),
    section("Cautions", findings.cautions(played).map(it => "- {it}")),
    section("Settings", choices(played.settings).map(fact_line)),
    section("Machines", machines(played).map(fact_line)),
    section("Waves", wave_lines(waves(played))),
    assumptions(played.settings),
  ]
  sections.filter(it => not it.is_empty()).join("\n\n") + "\n"
}

fn section(title: Str, lines: [Text]) -> Text {
  if lines.is_empty() { "" } else { "## {title}\n\n{lines.join("\n")}" }
}

fn fact_line(fact: Fact) -> Text { "- {fact.label}: {fact.text}" }

fn fix_lines(played: Rollout, offers: [Offer]) -> List<Text> {
  if played.outcome == :finishes { return [] }
  if offers.is_empty() { return [findings.no_fix] }
  offers.map(it => "- {it.on_sheet()}")
}

fn wave_lines(all: [Wave]) -> List<Text> {
  if all.is_empty() { return [] }

  var lines: List<Text> = [
    "| Wave | Stopped | Started | No place | Fewest serving | Most at once | Updated |",
    "|-:|-:|-:|-:|-:|-:|-:|",
  ]
  for it in all {
    cells = [it.number, it.stopped, it.started, it.unplaced, it.lowest, it.peak, it.updated]
    lines.push("| {cells.map(cell => "{cell}").join(" | ")} |")
  }

  lines
}
