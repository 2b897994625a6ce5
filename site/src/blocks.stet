// Lays out what a machine holds as a stack of blocks, measured in MiB from its bottom.
import ./host { Host }

pub table Kind | label: Str {
  old_serving  | "Old"
  stopping     | "Stopping"
  starting     | "Starting"
  new_serving  | "New"
  reserved     | "Other work"
}

pub data Block { kind: Kind, bottom: Int, size: Int }

// The blocks fill the space up to `top`, in order and without overlapping.
spec fn is_stacked(blocks: [Block], top: Int) -> Bool {
  (every it in blocks {
    0 <= it.bottom and 0 < it.size and it.bottom + it.size <= top
  })
    and (every at in 1..blocks.size {
      blocks[at].bottom >= blocks[at - 1].bottom + blocks[at - 1].size
    })
    and blocks.sum(it => it.size) == top
}

spec fn copies_in(blocks: [Block]) -> Int { blocks.count(it => it.kind != :reserved) }

pub fn stack(held: Host) -> List<Block> {
  claim is_stacked(result, held.used())
  claim copies_in(result) == held.copies()

  // Nothing is drawn above the top of the machine.
  claim every it in result { it.bottom + it.size <= held.machine.gib * 1024 }

  var blocks = List<Block>(), top = 0
  if held.machine.reserved > 0 {
    pile(edit blocks, edit top, :reserved, 1, held.machine.reserved)
  }

  pile(edit blocks, edit top, :old_serving, held.old_serving, held.old_memory)
  pile(edit blocks, edit top, :stopping, held.stopping, held.old_memory)
  pile(edit blocks, edit top, :new_serving, held.new_serving, held.new_memory)
  pile(edit blocks, edit top, :starting, held.starting, held.new_memory)
  blocks
}

fn pile(edit blocks: List<Block>, edit top: Int, kind: Kind, count: Int, size: Int) {
  proved require is_stacked(blocks, top) and top >= 0 and count >= 0 and size > 0
  claim is_stacked(blocks, top) and top == old top + count * size
  claim copies_in(blocks) == old copies_in(blocks) + (if kind == :reserved { 0 } else { count })

  for done in 0..count {
    invariant is_stacked(blocks, top) and top == old top + done * size

    blocks.push(Block { kind, bottom: top, size })
    top += size
  }
}

// A copy keeps its id as it goes from starting to ready, or from serving to stopping, so that the
// page can animate it.
pub fn id_at(blocks: [Block], at: Int) -> Text {
  group = group_of(blocks[at].kind)
  "{group} {blocks[..at].count(it => group_of(it.kind) == group)}"
}

table group_of(kind: Kind) -> Str {
  :old_serving or :stopping => "old"
  :starting or :new_serving => "new"
  :reserved                 => "other"
}
