// Works out how often each instruction has run, from a fused program's counts.
//
// A block is a stretch of instructions that's only entered at its start and only left at its end,
// so that they all run as often, unless one fails. The machine counts each block's first step.
//
// After each run, the tally follows it through the blocks that it entered, so that code which it
// never reached costs nothing. It would often guess wrong whether a short `if` was entered, so it
// takes a group of blocks at once if a run can only jump over a little of it. But once any run has
// failed partway through a block, it takes one block at a time for the rest of the trial.

part tally_proofs

import ./listing { Listing }
import ./step { Code }

type Block {
  start: u32,
  end: u32,
  first_step: u32,
  // The block that its last instruction may jump to, or calls. If there's no such block, it's 0,
  // just as for a jump to the first block. An optional would make trials slower. Only
  // target_to_follow reads it.
  target: u32 = 0,
  // The last block of the group that starts with this one.
  last: u32 = 0,
}

// Every update starts with the first block, so a jump there needs no following, and can pass for no
// jump at all.
inline fn Block.target_to_follow(self) -> u32? {
  if @target == 0 { none } else { @target }
}

// The most that a jump in a group goes over. Writing so few counts is as quick as ending the group.
const max_skipped_blocks = 3
const max_skipped_instructions = 24

// This many counts fill one vector.
const piece_size = 8

pub type Tally {
  blocks: List<Block>,
  // The index of each instruction's block.
  block_at: List<u32>,
  // The machine's counts, by step, over all the runs.
  pub step_counts: List<Int>,
  // How many instructions faults have kept from running, in blocks that had been entered.
  cut_off: Int = 0,
  // Blocks that an update has yet to look at. It's kept for its room.
  targets: List<u32> = [],
}
  claim are_in_a_row(@blocks) and are_groups_closed(@blocks) and is_index_of(@block_at, @blocks)

pub fn Tally.new(listing: Listing, code: Code) -> Tally {
  claim every block in result.blocks { block.is_in(listing) and block.starts_in(code) }
  claim every block in result.blocks {
    if listing.landing_of(block.end - 1) is some(to) {
      block.target < result.blocks.size and result.blocks[block.target].start == to
    }
  }

  claim every counts: List<Size> {
    if counts.size == listing.instructions.size and every count in counts { count == 0 } {
      result.agrees_with(counts)
    }
  }

  var Partition { blocks, block_at } = blocks_of(listing, code)
  find_groups(edit blocks, listing)
  prove every counts: List<Size> {
    if counts.size == end_of(blocks) and every count in counts { count == 0 } {
      shortfall(blocks, counts) == 0
    }
  }

  Tally { blocks, block_at, step_counts: List.filled(code.steps.size, 0) }
}

// A listing's blocks, and the index of each instruction's block.
type Partition { blocks: List<Block>, block_at: List<u32> }

fn blocks_of(listing: Listing, code: Code) -> Partition {
  claim are_in_a_row(result.blocks) and end_of(result.blocks) == listing.instructions.size
  claim is_index_of(result.block_at, result.blocks)
  claim every block in result.blocks { block.is_in(listing) and block.starts_in(code) }
  claim every block in result.blocks {
    if listing.landing_of(block.end - 1) is some(to) {
      block.target < result.blocks.size and result.blocks[block.target].start == to
    }
  }

  is_landing = listing.landings()
  prove every from in 0..is_landing.size {
    if listing.landing_of(from) is some(to) and to < is_landing.size { is_landing[to] }
  }

  var blocks = List<Block>(), block_at = List<u32>.filled(is_landing.size, 0)
  var start = 0, first_step = 0
  for at, instruction in listing.instructions {
    invariant are_in_a_row(blocks) and start == end_of(blocks) and 0 <= start <= at

    // The block that's still open has had no jump and no landing.
    invariant every p in start..at { goes_straight_on(listing, p) and not is_landing[p + 1] }
    invariant every p in 0..start {
      block_at[p] < blocks.size
        and blocks[block_at[p]].has(p)
        and if is_landing[p] { blocks[block_at[p]].start == p }
    }

    if instruction.label() is none
        and instruction is not :halt | :leave
        and not is_landing[at + 1] {
      continue
    }

    while code.positions[first_step] < start { first_step += 1 }

    block_at[start..at + 1].fill(u32(blocks.size))
    blocks.push(Block { start: u32(start), end: u32(at + 1), first_step: u32(first_step) })
    start = at + 1
  }

  for edit block in blocks {
    block.target = block_at[listing.target(block.end - 1) else 0]
  }

  Partition { blocks, block_at }
}

// A run that enters a group and doesn't fail gets to its last block, or jumps to just after that.
fn find_groups(edit blocks: [Block], listing: Listing) {
  claim are_groups_closed(blocks)
  claim every i, block in blocks { block == Block { ..(old blocks)[i], last: block.last } }

  for index in reverse 0..blocks.size {
    block = copy blocks[index]
    instruction = listing.instructions[block.end - 1]
    goes_on = if block.target_to_follow() is some(target) {
      instruction is not :call(_)
        and index < target <= min(index + max_skipped_blocks, blocks[index + 1].last) + 1
        and blocks[target].start - block.end <= max_skipped_instructions
    } else {
      // A jump to the first block goes backward, so it ends the group too.
      instruction.label() is none and instruction.falls_through()
    }

    blocks[index].last = if goes_on { blocks[index + 1].last } else { u32(index) }
  }
}

// Returns the sum of the instructions' counts.
pub fn Tally.total(self, counts: [Size]) -> Int {
  proved require @agrees_with(counts)
  claim result == counts.sum(count => Int(count))

  proof blocks_add_up(@blocks, counts)
  @blocks.sum(block => counts[block.start] * (block.end - block.start)) - @cut_off
}

// Brings the instructions' counts up to date after a run, which may have failed at a position.
pub fn Tally.update(edit self, edit counts: [Size], failed_at: Size?) {
  proved require @agrees_with(counts)
  claim @agrees_with(counts) and @blocks == old @blocks and @step_counts == old @step_counts

  // A block's new entries are counted, whichever way the run came to it.
  claim every route: List<Size> {
    if @is_route(route, old counts, failed_at) {
      every index in route { @has_counted(@blocks[index], old counts, counts, failed_at) }
    }
  }

  claim every block in @blocks {
    if @passes(block, old counts, failed_at) == 0 {
      @has_counted(block, old counts, counts, failed_at)
    }
  }

  if failed_at is some(at) { @add_failed_entry(at, edit counts) }
  spec before = counts

  // A run that failed may not have got to the end of its group.
  if failed_at is none and not @has_cut_a_block() {
    @add_by_groups(edit counts)
  } else {
    @add_by_blocks(edit counts)
  }

  proof raising_keeps_shortfall(@blocks, before, counts)
  prove every route: List<Size> {
    if @is_route(route, before, none) {
      every index in route { @has_counted(@blocks[index], before, counts, none) }
    }
  } by {
    routes_are_followed(self, route, before, counts)
  }
}

// A fault before a block's last instruction leaves that block with counts that differ. They never
// even out, so from then on the tally can only go by blocks.
fn Tally.has_cut_a_block(self) -> Bool { @cut_off > 0 }

// The run's last entry to a block only got as far as the failed instruction.
fn Tally.add_failed_entry(edit self, failed_at: Size, edit counts: [Size]) {
  proved require @agrees_with(counts)
  claim @agrees_with(counts) and identical(self, Tally { ..old self, cut_off: @cut_off })
  claim every block in @blocks {
    every at in Int(block.start)..Int(block.end) {
      counts[at] == (old counts)[at] + Int(at <= failed_at < block.end)
    }
  }

  index = @block_at[failed_at]
  block = copy @blocks[index]
  spec before = counts
  for edit count in counts[block.start..failed_at + 1] { count += 1 }
  proof fault_adds_shortfall(@blocks, index, failed_at, before, counts)
  @cut_off += block.end - (failed_at + 1)
}

// This and add_by_groups follow the run from the start, through the blocks whose counts are behind
// the machine's. This adds each block's new passes to its counts, which is right whatever they are.
simd fn Tally.add_by_blocks(edit self, edit counts: [Size]) {
  proved require counts.size == end_of(@blocks)
  claim identical(self, Tally { ..old self, targets: @targets })
  claim @has_followed(old counts, counts, [])

  var index = 0
  loop {
    invariant @has_followed(old counts, counts, [index] + @targets.map(t => Int(t)))
    invariant index == 0 or not @is_behind(0, counts)

    if @blocks.get(index) is some(block) and @step_counts[block.first_step] > counts[block.start] {
      passes = @step_counts[block.first_step] - counts[block.start]
      for edit count in counts[block.start..block.end] { count += passes }
      index = @go_past(index)
    } else {
      index = @targets.pop() else return
    }
  }
}

// This is quicker, but it writes one count over the whole of each block, so it would undo a fault.
simd fn Tally.add_by_groups(edit self, edit counts: [Size]) {
  proved require counts.size == end_of(@blocks) and are_flat(@blocks, counts)
  claim identical(self, Tally { ..old self, targets: @targets })
  claim @has_followed(old counts, counts, [])

  var index = 0
  loop {
    invariant @has_followed(old counts, counts, [index] + @targets.map(t => Int(t)))
    invariant index == 0 or not @is_behind(0, counts)

    if @blocks.get(index) is some(block) and @step_counts[block.first_step] > counts[block.start] {
      last = Int(block.last)
      rewrite(@blocks, index, last, @step_counts, edit counts[..@blocks[last].end])
      index = @go_past(last)
    } else {
      index = @targets.pop() else return
    }
  }
}

// The run may have gone on to the next block, which this returns, or to a target, which it keeps.
inline fn Tally.go_past(edit self, index: Size) -> Int {
  if @blocks[index].target_to_follow() is some(target) { @targets.push(target) }
  index + 1
}

// The counts end with the group. Each block overwrites what the one before it spilled.
inline fn rewrite(
  blocks: [Block],
  first: Size,
  last: Size,
  step_counts: [Int],
  edit counts: [Size],
) {
  proved require are_in_a_row(blocks) and first <= last < blocks.size
  proved require counts.size == blocks[last].end
  claim every i in first..last + 1 { blocks[i].is_rewritten(step_counts, counts) }
  claim every at in 0..Int(blocks[first].start) { counts[at] == (old counts)[at] }

  for done, block in blocks[first..last + 1] {
    // A block only spills forward, so those that are done stay done.
    invariant every i in first..first + done { blocks[i].is_rewritten(step_counts, counts) }

    // Nothing before the group is touched.
    invariant every at in 0..Int(blocks[first].start) { counts[at] == (old counts)[at] }

    spec before = counts
    count = Size(step_counts[block.first_step])
    var at = Int(block.start)
    while at < block.end {
      invariant at >= block.start and every p in 0..min(at, counts.size) {
        counts[p] == if p < block.start { before[p] } else { count }
      }

      if at > counts.size - piece_size {
        counts[at..].fill(count)
        break
      }

      for k in 0..piece_size { counts[at + k] = count }

      at += piece_size
    }
  }
}
