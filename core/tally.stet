// Works out how often each instruction has run, from a fused program's counts.
//
// A block is a stretch of instructions that's only entered at its start and only left at its end,
// so that they all run as often, unless one fails. The machine counts each block's first step.

import ./listing { Listing }
import ./step { Code }

type Block {
  start: u32,
  end: u32,
  first_step: u32,
  // The block that its last instruction may jump to.
  target: u32 = 0,
}

pub type Tally {
  blocks: List<Block>,
  // The machine's counts, by step, over all the runs.
  pub step_counts: List<Int>,
  // The sum of the instructions' counts.
  pub readonly total: Int = 0,
  // How much the last run added to that.
  last_run: Int = 0,
  has_failed: Bool = false,
}

pub fn Tally.new(listing: Listing, code: Code) -> Tally {
  is_landing = listing.landings()
  var blocks = List<Block>(), block_at = List<u32>.filled(is_landing.size, 0)
  var start = 0, first_step = 0
  for at, instruction in listing.instructions {
    if instruction.label() is none and instruction is not :halt and not is_landing[at + 1] {
      continue
    }

    while code.positions[first_step] < start { first_step += 1 }

    block_at[start] = u32(blocks.size)
    blocks.push(Block { start: u32(start), end: u32(at + 1), first_step: u32(first_step) })
    start = at + 1
  }

  for edit block in blocks {
    block.target = block_at[listing.target(block.end - 1) else 0]
  }

  Tally { blocks, step_counts: List.filled(code.steps.size, 0) }
}

// Brings the instructions' counts up to date after a run, which may have failed at a position.
pub fn Tally.update(edit self, edit counts: [Size], failed_at: Size?) {
  before = @total

  // Rewriting them all is quickest, if runs reach much of the program.
  if @last_run >= counts.size / 4 and not @has_failed {
    @total = rewrite(@blocks, @step_counts, edit counts)
  } else {
    @add_last_run(edit counts)
  }

  if failed_at is some(at) {
    block = @blocks[@blocks.partition_point(block => block.end <= at)]
    for edit count in counts[at + 1..block.end] { count -= 1 }
    @total -= block.end - (at + 1)
    @has_failed = true
  }

  @last_run = @total - before
}

// Writes whole vectors, and lets each block overwrite what spills into it. Returns the sum.
simd fn rewrite(blocks: [Block], step_counts: [Int], edit counts: [Size]) -> Int {
  var total = 0
  for block in blocks {
    count: Size = step_counts[block.first_step]
    total += count * (Int(block.end) - block.start)

    var at = Int(block.start)
    loop {
      if at + 8 <= counts.size {
        for k in 0..8 { counts[at + k] = count }
      } else {
        counts[at..].fill(count)
      }

      at += 8
      if at >= block.end { break }
    }
  }

  total
}

// Follows the run from the start, through the blocks whose counts are behind the machine's.
fn Tally.add_last_run(edit self, edit counts: [Size]) {
  var targets = List<u32>(), index = 0
  loop {
    if @blocks.get(index) is some(block) and @step_counts[block.first_step] > counts[block.start] {
      entries = @step_counts[block.first_step] - counts[block.start]
      for edit count in counts[block.start..block.end] { count += entries }
      @total += entries * (block.end - block.start)
      if block.target != 0 { targets.push(block.target) }
      index += 1
    } else {
      index = targets.pop() else return
    }
  }
}
