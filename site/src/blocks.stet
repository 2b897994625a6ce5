// Lays out a machine's memory or CPU as a stack of blocks, measured from its bottom in MiB or in
// thousandths of a core.
import ./host { Host }
import ./settings { Resource }

pub table Kind | label: Str {
  old_serving  | "Old"
  stopping     | "Stopping"
  starting     | "Starting"
  new_serving  | "New"
  other_work   | "Other work"
}

// A block stands for `count` copies, each of which takes `amount`. That's one copy, unless they're
// too thin to tell apart, and all those of a kind join into a band.
pub data Block { kind: Kind, count: Int, amount: Int, is_band: Bool, bottom: Int, size: Int }

// The blocks fill the space up to `top`, in order and without overlapping.
spec fn is_stacked(blocks: [Block], top: Int) -> Bool {
  (every it in blocks {
    0 <= it.bottom and 0 < it.size and it.bottom + it.size <= top
  })
    and (every at in 1..blocks.size {
      blocks[at].bottom >= blocks[at - 1].bottom + blocks[at - 1].size
    })
    and blocks.sum(it => it.size) == top
}

spec fn count_of(blocks: [Block], kind: Kind) -> Int {
  blocks.sum(it => if it.kind == kind { it.count } else { 0 })
}

// Copies that ask for no CPU have no part in its stack.
spec fn has_every_copy(blocks: [Block], held: Host, resource: Resource) -> Bool {
  shows_old = resource == :memory or held.old_cpu > 0
  shows_new = resource == :memory or held.new_cpu > 0
  count_of(blocks, :old_serving) == (if shows_old { held.old_serving } else { 0 })
    and count_of(blocks, :stopping) == (if shows_old { held.stopping } else { 0 })
    and count_of(blocks, :starting) == (if shows_new { held.starting } else { 0 })
    and count_of(blocks, :new_serving) == (if shows_new { held.new_serving } else { 0 })
}

// `height` is the amount that the stack's whole height stands for.
pub data Layout { blocks: List<Block>, height: Int }

spec fn amount_each(held: Host, resource: Resource, kind: Kind) -> Int {
  match kind {
    :old_serving | :stopping => if resource == :memory { held.old_memory } else { held.old_cpu }
    :starting | :new_serving => if resource == :memory { held.new_memory } else { held.new_cpu }
    :other_work => if resource == :memory {
      held.machine.other_memory
    } else {
      held.machine.other_cpu
    }
  }
}

// The amount that's sure to cover a pixel, even when squeezed. That relies on stage.css, where the
// full scale has at least 152 pixels, and every machine at least 24.
fn sliver_of(capacity: Int, full_scale: Int) -> Int { min(full_scale / 128, capacity.ceil_div(20)) }

// A block is never drawn thinner than a sliver, or it wouldn't show. If a full stack has no room
// for that, all of its blocks are squeezed a little. `full_scale` is the amount that fills the
// whole height available: for memory the largest machine's, and for CPU this machine's own.
pub fn lay_out(held: Host, resource: Resource, full_scale: Int) -> Layout {
  spec capacity = if resource == :memory {
    held.machine.gib * 1024
  } else {
    held.machine.cores * 1000
  }

  spec filled = result.blocks.sum(it => it.size)

  claim has_every_copy(result.blocks, held, resource)
  claim is_stacked(result.blocks, filled)
  claim every it in result.blocks {
    it.count > 0 and it.amount == amount_each(held, resource, it.kind)
  }

  // A block is as thick as its amount, or is thickened to at most a 128th of the full scale and
  // a 20th of the capacity. No block is thinner than both of those.
  claim every it in result.blocks {
    it.size == it.count * it.amount
      or (it.size > it.count * it.amount
        and it.size * 128 <= full_scale
        and (it.size - 1) * 20 < capacity)
  }

  claim every it in result.blocks { (it.size + 1) * 128 > full_scale or it.size * 20 >= capacity }

  // Copies only join into a band if each is under a 25th of the full scale.
  claim every it in result.blocks { it.count == 1 or it.amount * 25 < full_scale }

  // Nothing is drawn above the top of the stack.
  claim every it in result.blocks { it.bottom + it.size <= result.height }

  // The height is the machine's capacity, and gives way only to thickened blocks.
  claim result.height == max(capacity, filled)
  claim total_of(result.blocks) == held.used(resource) <= capacity

  // However many copies there are, it gives way by less than a fifth, and by no more than a 32nd of
  // the full scale.
  claim if result.height > capacity {
    (result.height - capacity) * 5 < capacity and (result.height - capacity) * 32 <= full_scale
  }

  sliver = sliver_of(held.machine.capacity(resource), full_scale)
  other_work = held.machine.other_work(resource)
  (old_each, new_each) = (held.need(resource, :outgoing), held.need(resource, :incoming))
  var blocks = List<Block>(), top = 0
  if other_work > 0 {
    pile(edit blocks, edit top, :other_work, 1, other_work, sliver)
  }

  if old_each > 0 {
    pile(edit blocks, edit top, :old_serving, held.old_serving, old_each, sliver)
    pile(edit blocks, edit top, :stopping, held.stopping, old_each, sliver)
  }

  if new_each > 0 {
    pile(edit blocks, edit top, :new_serving, held.new_serving, new_each, sliver)
    pile(edit blocks, edit top, :starting, held.starting, new_each, sliver)
  }

  Layout { blocks, height: max(held.machine.capacity(resource), top) }
}

spec fn total_of(blocks: [Block]) -> Int { blocks.sum(it => it.count * it.amount) }

spec fn thickness(count: Int, amount: Int, sliver: Int) -> Int {
  if count == 0 { 0 } else { max(count * amount, sliver) }
}

// A copy of fewer slivers than this would have little color left inside an outline.
const least_outlined_slivers = 5

fn pile(edit blocks: List<Block>, edit top: Int, kind: Kind, count: Int, amount: Int, sliver: Int) {
  proved require is_stacked(blocks, top) and top >= 0 and count >= 0 and amount > 0
  claim is_stacked(blocks, top) and top >= 0
  claim every it in blocks {
    (old blocks).has(it)
      or (it.kind == kind
        and it.count > 0
        and it.amount == amount
        and it.size == max(it.count * amount, sliver))
  }

  claim if amount >= least_outlined_slivers * sliver {
    every it in blocks { (old blocks).has(it) or it.count == 1 }
  }

  claim top == old top + thickness(count, amount, sliver)
  claim total_of(blocks) == old total_of(blocks) + count * amount
  claim every other: Kind {
    count_of(blocks, other) == count_of(old blocks, other) + (if other == kind { count } else { 0 })
  }

  is_band = amount < least_outlined_slivers * sliver
  var done = 0
  while done < count {
    // Only a band is ever thickened, and it takes all the copies at once.
    invariant top == old top + thickness(done, amount, sliver)
    invariant not is_band or done == 0 or done == count

    joined = if is_band { count - done } else { 1 }
    size = max(joined * amount, sliver)
    blocks.push(Block { kind, count: joined, amount, is_band, bottom: top, size })
    top += size
    done += joined
  }
}

// A copy keeps its id as it goes from starting to ready, or from serving to stopping, so that the
// page can animate it.
pub fn id_at(blocks: [Block], at: Int) -> Text {
  group = group_of(blocks[at].kind)
  "{group} {blocks[..at].count(it => group_of(it.kind) == group)}"
}

table group_of(kind: Kind) -> Str {
  :old_serving or :stopping => "old"
  :starting or :new_serving => "new"
  :other_work               => "other"
}

// Only memory's blocks have labels. One that's under this share of the largest machine has no room
// for a line of text.
const least_labeled_percent = 7

// Below this, a small screen crops the label, so the copies are counted under the machine.
const least_legible_percent = 10

pub fn Block.has_label(self, largest_memory: Int) -> Bool {
  @kind != :other_work and @amount * 100 >= largest_memory * least_labeled_percent
}

pub fn needs_tally(held: Host, largest_memory: Int) -> Bool {
  claim result == (held.old_memory * 10 < largest_memory or held.new_memory * 10 < largest_memory)

  min(held.old_memory, held.new_memory) * 100 < largest_memory * least_legible_percent
}

// Where a machine has no counts under it, each of its copies has a block and a label to itself.
pub proof fn copies_can_be_counted(held: Host, largest_memory: Int) {
  require not needs_tally(held, largest_memory)
  claim every it in lay_out(held, :memory, largest_memory).blocks {
    it.kind == :other_work or (it.count == 1 and it.has_label(largest_memory))
  }
}

spec fn copies_of(held: Host, kind: Kind) -> Int {
  match kind {
    :old_serving => held.old_serving
    :stopping => held.stopping
    :starting => held.starting
    :new_serving => held.new_serving
    :other_work => 0
  }
}

// How many copies are in each state, leaving out the states that have none.
pub fn tally(held: Host) -> List<(Kind, Int)> {
  claim result
    == Kind.all.filter(kind => copies_of(held, kind) > 0).map(kind => (kind, copies_of(held, kind)))

  all: List<(Kind, Int)> = [
    (:old_serving, held.old_serving),
    (:stopping, held.stopping),
    (:starting, held.starting),
    (:new_serving, held.new_serving),
  ]
  all.filter(((_, count)) => count > 0)
}
