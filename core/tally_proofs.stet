// All of the tally's spec functions and lemmas: the terms that its claims use, and why they hold.

part of tally

// What blocks and groups are.

spec fn Block.has(self, at: Int) -> Bool { @start <= at < @end }

// No jump lands inside the block, and none but its last instruction may jump, halt, call or leave.
spec fn Block.is_in(self, listing: Listing) -> Bool {
  (every at in Int(@start)..@end - 1 { goes_straight_on(listing, at) })
    and every from in 0..listing.instructions.size {
      if listing.landing_of(from) is some(to) { to <= @start or to >= @end }
    }
}

spec fn goes_straight_on(listing: Listing, at: Int) -> Bool {
  listing.instructions.get(at) is some(instruction)
    and instruction is not :jump(_) | :jump_if(_) | :jump_unless(_) | :halt | :call(_) | :leave
}

// Its first step is the code's first that isn't for an earlier instruction.
spec fn Block.starts_in(self, code: Code) -> Bool {
  @first_step < code.positions.size
    and code.positions[@first_step] >= @start
    and every k in 0..Int(@first_step) { code.positions[k] < @start }
}

spec fn end_of(blocks: [Block]) -> Int {
  if blocks.size == 0 { 0 } else { blocks[blocks.size - 1].end }
}

// Each block starts where the one before it ends.
spec fn are_in_a_row(blocks: [Block]) -> Bool {
  every i, block in blocks {
    block.start < block.end
      and block.start == (if i == 0 { 0 } else { Int(blocks[i - 1].end) })
      and every j in 0..i { blocks[j].end <= block.start }
  }
}

spec fn is_index_of(block_at: [u32], blocks: [Block]) -> Bool {
  every at, index in block_at { index < blocks.size and blocks[index].has(at) }
}

spec fn are_groups_closed(blocks: [Block]) -> Bool {
  every i in 0..blocks.size { is_group_closed(i, blocks) }
}

// Only the group's last block jumps out of it, unless that's to the block just after it.
spec fn is_group_closed(first: Int, blocks: [Block]) -> Bool {
  require 0 <= first < blocks.size

  last = Int(blocks[first].last)
  first <= last < blocks.size
    and every i in first..last { blocks[i].target == 0 or i < blocks[i].target <= last + 1 }
}

// What a tally knows of its counts.

// These are the counts that the tally has kept, so they only differ within a block by its faults.
pub spec fn Tally.agrees_with(self, counts: [Size]) -> Bool {
  counts.size == end_of(@blocks)
    and @cut_off == shortfall(@blocks, counts)
    and (@cut_off > 0 or (@cut_off == 0 and are_flat(@blocks, counts)))
}

spec fn count_at(counts: [Size], at: Int) -> Int { counts.get(at) else 0 }

spec fn are_flat(blocks: [Block], counts: [Size]) -> Bool {
  every block in blocks {
    every at in Int(block.start)..Int(block.end) {
      count_at(counts, at) == count_at(counts, block.start)
    }
  }
}

// How far the counts in start..end fall short of the first of them, in all.
spec fn short_by(counts: [Size], start: Int, end: Int) -> Int {
  decreases end - start

  if end <= start { return 0 }
  short_by(counts, start, end - 1) + count_at(counts, start) - count_at(counts, end - 1)
}

spec fn shortfall(blocks: [Block], counts: [Size]) -> Int {
  blocks.sum(block => short_by(counts, block.start, block.end))
}

// What an update does to them.

// How many times the machine has entered the block since these counts were right.
spec fn Tally.entries(self, block: Block, counts: [Size]) -> Int {
  (@step_counts.get(block.first_step) else 0) - count_at(counts, block.start)
}

// The entries that got to the block's end, which is all but one that failed.
spec fn Tally.passes(self, block: Block, counts: [Size], failed_at: Size?) -> Int {
  @entries(block, counts) - Int(failed_at is some(fault) and block.has(fault))
}

// Blocks that the machine has passed through, from the first, each of which leads to the next.
spec fn Tally.is_route(self, route: [Size], counts: [Size], failed_at: Size?) -> Bool {
  (every index in route {
    index < @blocks.size and @passes(@blocks[index], counts, failed_at) > 0
  })
    and every i, index in route {
      if i == 0 {
        index == 0
      } else {
        index == route[i - 1] + 1 or index == @blocks[route[i - 1]].target
      }
    }
}

spec fn Tally.is_behind(self, index: Int, counts: [Size]) -> Bool {
  0 <= index < @blocks.size and @entries(@blocks[index], counts) > 0
}

// Each instruction has gained the block's entries, less one if it comes after a fault there.
spec fn Tally.has_counted(
  self,
  block: Block,
  before: [Size],
  after: [Size],
  failed_at: Size?,
) -> Bool {
  every at in Int(block.start)..Int(block.end) {
    is_cut_off = failed_at is some(fault) and block.start <= fault < at
    count_at(after, at) == count_at(before, at) + @entries(block, before) - Int(is_cut_off)
  }
}

spec fn Block.is_rewritten(self, step_counts: [Int], counts: [Size]) -> Bool {
  every at in Int(@start)..Int(@end) { step_counts.get(@first_step) == count_at(counts, at) }
}

// Each block is as it was, or has caught up. The first block and those after one that has caught up
// aren't behind, unless they're still waiting.
spec fn Tally.has_followed(self, before: [Size], after: [Size], waiting: [Int]) -> Bool {
  after.size == before.size
    and (not @is_behind(0, after) or waiting.has(0))
    and every i, block in @blocks {
      (@has_counted(block, before, after, none) or every at in Int(block.start)..Int(block.end) {
        count_at(after, at) == count_at(before, at)
      })
        and if @is_behind(i, before) and not @is_behind(i, after) {
          (not @is_behind(i + 1, after) or waiting.has(i + 1))
            and (not @is_behind(block.target, after) or waiting.has(Int(block.target)))
        }
    }
}

// The lemmas.

proof fn routes_are_followed(tally: Tally, route: [Size], before: [Size], after: [Size]) {
  require tally.has_followed(before, after, [])
  claim if tally.is_route(route, before, none) {
    every index in route { not tally.is_behind(index, after) }
  }

  if route.size > 0 {
    routes_are_followed(tally, route[..route.size - 1], before, after)
  }
}

proof fn blocks_add_up(blocks: [Block], counts: [Size]) {
  require are_in_a_row(blocks), end_of(blocks) <= counts.size
  claim blocks.sum(block => count_at(counts, block.start) * (block.end - block.start))
    == counts[..end_of(blocks)].sum(count => Int(count)) + shortfall(blocks, counts)

  if blocks.last() is some(last) {
    blocks_add_up(blocks[..blocks.size - 1], counts)
    block_adds_up(counts, last.start, last.end)
  }
}

proof fn block_adds_up(counts: [Size], start: Int, end: Int) {
  require 0 <= start <= end <= counts.size
  decreases end - start
  claim count_at(counts, start) * (end - start)
    == counts[start..end].sum(count => Int(count)) + short_by(counts, start, end)

  if start < end { block_adds_up(counts, start, end - 1) }
}

proof fn raising_keeps_shortfall(blocks: [Block], before: [Size], after: [Size]) {
  require every block in blocks { is_shifted(block.start, block.end, block.end, before, after) }
  claim shortfall(blocks, after) == shortfall(blocks, before)

  if blocks.last() is some(last) {
    raising_keeps_shortfall(blocks[..blocks.size - 1], before, after)
  }
}

proof fn fault_adds_shortfall(
  blocks: [Block],
  index: Int,
  fault: Int,
  before: [Size],
  after: [Size],
) {
  require are_in_a_row(blocks), 0 <= index < blocks.size
  require blocks[index].start <= fault < blocks[index].end
  require every at in 0..end_of(blocks) {
    count_at(after, at) == count_at(before, at) + Int(blocks[index].start <= at <= fault)
  }

  claim shortfall(blocks, after) == shortfall(blocks, before) + blocks[index].end - (fault + 1)

  raising_keeps_shortfall(blocks[..index], before, after)
  shifting(blocks[index].start, fault + 1, blocks[index].end, before, after)
  raising_keeps_shortfall(blocks[index + 1..], before, after)
}

// The counts in start..end have all gained as much, but for one less from `cut` on.
spec fn is_shifted(start: Int, cut: Int, end: Int, before: [Size], after: [Size]) -> Bool {
  gain = count_at(after, start) - count_at(before, start)
  every at in start..end {
    count_at(after, at) == count_at(before, at) + gain - Int(at >= cut)
  }
}

proof fn shifting(start: Int, cut: Int, end: Int, before: [Size], after: [Size]) {
  require start <= cut or end <= start, is_shifted(start, cut, end, before, after)
  decreases end - start
  claim short_by(after, start, end)
    == short_by(before, start, end) + if start < end { max(end - cut, 0) } else { 0 }

  if start < end { shifting(start, cut, end - 1, before, after) }
}
