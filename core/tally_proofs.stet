// Why a tally's blocks, groups and total agree with its counts.

part of tally

spec fn count_at(counts: [Size], at: Int) -> Int { counts.get(at) else 0 }

spec fn end_of(blocks: [Block]) -> Int {
  if blocks.size == 0 { 0 } else { blocks[blocks.size - 1].end }
}

// Each block starts where the one before it ends.
spec fn are_in_a_row(blocks: [Block]) -> Bool {
  every i, block in blocks {
    block.start < block.end
      and block.start == (if i == 0 { 0 } else { Int(blocks[i - 1].end) })
      and every j in 0..i { blocks[j].end <= block.start }
  }
}

spec fn is_index_of(block_at: [u32], blocks: [Block]) -> Bool {
  every at, index in block_at { index < blocks.size and blocks[index].has(at) }
}

spec fn are_groups_closed(blocks: [Block]) -> Bool {
  every i in 0..blocks.size { is_group_closed(i, blocks) }
}

// Only the group's last block jumps out of it, unless that's to the block just after it.
spec fn is_group_closed(first: Int, blocks: [Block]) -> Bool {
  require 0 <= first < blocks.size

  last = Int(blocks[first].last)
  first <= last < blocks.size
    and every i in first..last { blocks[i].target == 0 or i < blocks[i].target <= last + 1 }
}

spec fn are_flat(blocks: [Block], counts: [Size]) -> Bool {
  every block in blocks {
    every at in Int(block.start)..Int(block.end) {
      count_at(counts, at) == count_at(counts, block.start)
    }
  }
}

// How far the counts in start..end fall short of the first of them, in all.
spec fn short_by(counts: [Size], start: Int, end: Int) -> Int {
  decreases end - start

  if end <= start { return 0 }
  short_by(counts, start, end - 1) + count_at(counts, start) - count_at(counts, end - 1)
}

spec fn shortfall(blocks: [Block], counts: [Size]) -> Int {
  blocks.sum(block => short_by(counts, block.start, block.end))
}

// Each block is as it was, or has caught up. The first block and those after one that has caught up
// aren't behind, unless they're still waiting.
spec fn Tally.has_followed(self, before: [Size], after: [Size], waiting: [Int]) -> Bool {
  after.size == before.size
    and (not @is_behind(0, after) or waiting.has(0))
    and every i, block in @blocks {
      (@has_counted(block, before, after, none) or every at in Int(block.start)..Int(block.end) {
        count_at(after, at) == count_at(before, at)
      })
        and if @is_behind(i, before) and not @is_behind(i, after) {
          (not @is_behind(i + 1, after) or waiting.has(i + 1))
            and (not @is_behind(block.target, after) or waiting.has(Int(block.target)))
        }
    }
}

proof fn routes_are_followed(tally: Tally, route: [Size], before: [Size], after: [Size]) {
  require tally.has_followed(before, after, [])
  claim if tally.is_route(route, before, none) {
    every index in route { not tally.is_behind(index, after) }
  }

  if route.size > 0 {
    routes_are_followed(tally, route[..route.size - 1], before, after)
  }
}

proof fn blocks_add_up(blocks: [Block], counts: [Size]) {
  require are_in_a_row(blocks), end_of(blocks) <= counts.size
  claim blocks.sum(block => count_at(counts, block.start) * (block.end - block.start))
    == counts[..end_of(blocks)].sum(count => Int(count)) + shortfall(blocks, counts)

  if blocks.last() is some(last) {
    blocks_add_up(blocks[..blocks.size - 1], counts)
    block_adds_up(counts, last.start, last.end)
  }
}

proof fn block_adds_up(counts: [Size], start: Int, end: Int) {
  require 0 <= start <= end <= counts.size
  decreases end - start
  claim count_at(counts, start) * (end - start)
    == counts[start..end].sum(count => Int(count)) + short_by(counts, start, end)

  if start < end { block_adds_up(counts, start, end - 1) }
}

proof fn raising_keeps_shortfall(blocks: [Block], before: [Size], after: [Size]) {
  require every block in blocks { is_shifted(block.start, block.end, block.end, before, after) }
  claim shortfall(blocks, after) == shortfall(blocks, before)

  if blocks.last() is some(last) {
    raising_keeps_shortfall(blocks[..blocks.size - 1], before, after)
  }
}

proof fn fault_adds_shortfall(
  blocks: [Block],
  index: Int,
  fault: Int,
  before: [Size],
  after: [Size],
) {
  require are_in_a_row(blocks), 0 <= index < blocks.size
  require blocks[index].start <= fault < blocks[index].end
  require every at in 0..end_of(blocks) {
    count_at(after, at) == count_at(before, at) + Int(blocks[index].start <= at <= fault)
  }

  claim shortfall(blocks, after) == shortfall(blocks, before) + blocks[index].end - (fault + 1)

  raising_keeps_shortfall(blocks[..index], before, after)
  shifting(blocks[index].start, fault + 1, blocks[index].end, before, after)
  raising_keeps_shortfall(blocks[index + 1..], before, after)
}

// The counts in start..end have all gained as much, but for one less from `cut` on.
spec fn is_shifted(start: Int, cut: Int, end: Int, before: [Size], after: [Size]) -> Bool {
  gain = count_at(after, start) - count_at(before, start)
  every at in start..end {
    count_at(after, at) == count_at(before, at) + gain - Int(at >= cut)
  }
}

proof fn shifting(start: Int, cut: Int, end: Int, before: [Size], after: [Size]) {
  require start <= cut or end <= start, is_shifted(start, cut, end, before, after)
  decreases end - start
  claim short_by(after, start, end)
    == short_by(before, start, end) + if start < end { max(end - cut, 0) } else { 0 }

  if start < end { shifting(start, cut, end - 1, before, after) }
}
