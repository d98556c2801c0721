// Works out how often each instruction has run, from a fused program's counts.
//
// A block is a stretch of instructions that's only entered at its start and only left at its end,
// so that they all run as often, unless one fails. The machine counts each block's first step.

part tally_proofs

import ./listing { Listing }
import ./step { Code }

type Block {
  start: u32,
  end: u32,
  first_step: u32,
  // The block that its last instruction may jump to, or calls.
  target: u32 = 0,
}

// Each block is cut into pieces of up to piece_size instructions, whose counts fill one vector.
type Piece { start: u32, first_step: u32 }

const piece_size = 8

pub type Tally {
  blocks: List<Block>,
  pieces: List<Piece>,
  // The machine's counts, by step, over all the runs.
  pub step_counts: List<Int>,
  // How many instructions faults have kept from running, in blocks that had been entered.
  cut_off: Int = 0,
  // Blocks that add_last_run has yet to look at. It's kept for its room.
  targets: List<u32> = [],
}
  claim are_in_a_row(@blocks) and are_pieces_of(@pieces, @blocks, end_of(@blocks))

pub fn Tally.new(listing: Listing, code: Code) -> Tally {
  claim every block in result.blocks { block.is_in(listing) and block.starts_in(code) }
  claim every block in result.blocks {
    if listing.landing_of(block.end - 1) is some(to) {
      block.target < result.blocks.size and result.blocks[block.target].start == to
    }
  }

  claim every counts: List<Size> {
    if counts.size == listing.instructions.size and every count in counts { count == 0 } {
      result.agrees_with(counts)
    }
  }

  blocks = blocks_of(listing, code)
  prove every counts: List<Size> {
    if counts.size == end_of(blocks) and every count in counts { count == 0 } {
      shortfall(blocks, counts) == 0
    }
  }

  Tally { pieces: pieces_of(blocks), blocks, step_counts: List.filled(code.steps.size, 0) }
}

fn blocks_of(listing: Listing, code: Code) -> List<Block> {
  claim are_in_a_row(result) and end_of(result) == listing.instructions.size
  claim every block in result { block.is_in(listing) and block.starts_in(code) }
  claim every block in result {
    if listing.landing_of(block.end - 1) is some(to) {
      block.target < result.size and result[block.target].start == to
    }
  }

  is_landing = listing.landings()
  prove every from in 0..is_landing.size {
    if listing.landing_of(from) is some(to) and to < is_landing.size { is_landing[to] }
  }

  var blocks = List<Block>(), block_at = List<u32>.filled(is_landing.size, 0)
  var start = 0, first_step = 0
  for at, instruction in listing.instructions {
    invariant are_in_a_row(blocks) and start == end_of(blocks) and 0 <= start <= at
    invariant start == at or at < is_landing.size
    invariant every p in start..at { goes_straight_on(listing, p) and not is_landing[p + 1] }
    invariant every p in 0..start {
      if is_landing[p] { block_at[p] < blocks.size and blocks[block_at[p]].start == p }
    }

    if instruction.label() is none
        and instruction is not :halt | :leave
        and not is_landing[at + 1] {
      continue
    }

    while code.positions[first_step] < start { first_step += 1 }

    block_at[start] = u32(blocks.size)
    blocks.push(Block { start: u32(start), end: u32(at + 1), first_step: u32(first_step) })
    start = at + 1
  }

  for edit block in blocks {
    block.target = block_at[listing.target(block.end - 1) else 0]
  }

  blocks
}

fn pieces_of(blocks: [Block]) -> List<Piece> {
  proved require are_in_a_row(blocks)
  claim are_pieces_of(result, blocks, end_of(blocks))

  var pieces = List<Piece>()
  for i, block in blocks {
    invariant are_pieces_of(pieces, blocks, end_of(blocks[..i]))

    var at = Int(block.start)
    while at < block.end {
      pieces.push(Piece { start: u32(at), first_step: block.first_step })
      at += piece_size
    }
  }

  pieces
}

// Returns the sum of the instructions' counts.
pub fn Tally.total(self, counts: [Size]) -> Int {
  proved require @agrees_with(counts)
  claim result == counts.sum(count => Int(count))

  proof blocks_add_up(@blocks, counts)
  @blocks.sum(block => counts[block.start] * (block.end - block.start)) - @cut_off
}

// Brings the instructions' counts up to date after a run, which may have failed at a position.
pub fn Tally.update(edit self, edit counts: [Size], jumps_taken: Int, failed_at: Size?) {
  proved require @agrees_with(counts)
  claim @agrees_with(counts) and @blocks == old @blocks and @step_counts == old @step_counts

  // A block's new entries are counted, whichever way the run came to it.
  claim every route: List<Size> {
    if @is_route(route, old counts) {
      every index in route { @has_counted(@blocks[index], old counts, counts, failed_at) }
    }
  }

  claim every block in @blocks {
    if @entries(block, old counts) == 0 { @has_counted(block, old counts, counts, failed_at) }
  }

  spec before = counts

  // Rewriting them all is quickest, unless the run was short beside the number of pieces.
  if jumps_taken >= @pieces.size / 16 and @cut_off == 0 {
    rewrite(@pieces, @step_counts, edit counts, proof_only(@blocks))
    proof flat_is_not_short(@blocks, counts)
  } else {
    @add_last_run(edit counts)
    proof raising_keeps_shortfall(@blocks, before, counts)
    prove every route: List<Size> {
      if @is_route(route, before) {
        every index in route { @has_counted(@blocks[index], before, counts, none) }
      }
    } by {
      routes_are_followed(self, route, before, counts)
    }
  }

  if failed_at is some(at) { @take_back_after(at, edit counts) }
}

// Each piece overwrites what the one before it spilled.
simd fn rewrite(
  pieces: [Piece],
  step_counts: [Int],
  edit counts: [Size],
  blocks: ProofOnly<List<Block>>,
) {
  proved require are_in_a_row(blocks) and counts.size == end_of(blocks)
  proved require are_pieces_of(pieces, blocks, counts.size)
  claim every block in blocks {
    every at in Int(block.start)..Int(block.end) {
      step_counts.get(block.first_step) == Int(counts[at])
    }
  }

  for i, piece in pieces {
    invariant every block in blocks {
      every at in Int(block.start)..min(Int(block.end), start_of(pieces, i, counts.size)) {
        step_counts.get(block.first_step) == Int(counts[at])
      }
    }

    count = Size(step_counts[piece.first_step])
    if piece.start <= counts.size - piece_size {
      for k in 0..piece_size { counts[piece.start + k] = count }
    } else {
      counts[piece.start..].fill(count)
    }
  }
}

// Follows the run from the start, through the blocks whose counts are behind the machine's.
fn Tally.add_last_run(edit self, edit counts: [Size]) {
  proved require counts.size == end_of(@blocks)
  claim identical(self, Tally { ..old self, targets: @targets })
  claim @has_followed(old counts, counts, [])

  var index = 0
  loop {
    invariant @has_followed(old counts, counts, [index] + @targets.map(t => Int(t)))
    invariant index == 0 or not @is_behind(0, counts)

    if @blocks.get(index) is some(block) and @step_counts[block.first_step] > counts[block.start] {
      entries = @step_counts[block.first_step] - counts[block.start]
      for edit count in counts[block.start..block.end] { count += entries }
      if block.target != 0 { @targets.push(block.target) }
      index += 1
    } else {
      index = @targets.pop() else return
    }
  }
}

// The rest of a failed instruction's block didn't run.
fn Tally.take_back_after(edit self, failed_at: Size, edit counts: [Size]) {
  proved require @agrees_with(counts)
  claim @agrees_with(counts) and identical(self, Tally { ..old self, cut_off: @cut_off })
  claim every block in @blocks {
    every at in Int(block.start)..Int(block.end) {
      counts[at] == (old counts)[at] - Int(block.start <= failed_at < at)
    }
  }

  index = @blocks.partition_point(block => block.end <= failed_at)
  end = @blocks[index].end
  spec before = counts
  for edit count in counts[failed_at + 1..end] { count -= 1 }
  proof fault_adds_shortfall(@blocks, index, failed_at, before, counts)
  @cut_off += end - (failed_at + 1)
}

// No jump lands inside the block, and none but its last instruction may jump, halt, call or leave.
spec fn Block.is_in(self, listing: Listing) -> Bool {
  (every at in Int(@start)..@end - 1 { goes_straight_on(listing, at) })
    and every from in 0..listing.instructions.size {
      if listing.landing_of(from) is some(to) { to <= @start or to >= @end }
    }
}

spec fn goes_straight_on(listing: Listing, at: Int) -> Bool {
  listing.instructions.get(at) is some(instruction)
    and instruction is not :jump(_) | :jump_if(_) | :jump_unless(_) | :halt | :call(_) | :leave
}

// Its first step is the code's first that isn't for an earlier instruction.
spec fn Block.starts_in(self, code: Code) -> Bool {
  @first_step < code.positions.size
    and code.positions[@first_step] >= @start
    and every k in 0..Int(@first_step) { code.positions[k] < @start }
}

// These are the counts that the tally has kept, so they only differ within a block by its faults.
pub spec fn Tally.agrees_with(self, counts: [Size]) -> Bool {
  counts.size == end_of(@blocks)
    and @cut_off == shortfall(@blocks, counts)
    and (@cut_off > 0 or (@cut_off == 0 and are_flat(@blocks, counts)))
}

// How many times the machine has entered the block since these counts were right.
spec fn Tally.entries(self, block: Block, counts: [Size]) -> Int {
  (@step_counts.get(block.first_step) else 0) - count_at(counts, block.start)
}

// Blocks that the machine has entered, from the first, each of which leads to the next.
spec fn Tally.is_route(self, route: [Size], counts: [Size]) -> Bool {
  (every index in route { @is_behind(index, counts) }) and every i, index in route {
    if i == 0 {
      index == 0
    } else {
      index == route[i - 1] + 1 or index == @blocks[route[i - 1]].target
    }
  }
}

spec fn Tally.is_behind(self, index: Int, counts: [Size]) -> Bool {
  0 <= index < @blocks.size and @entries(@blocks[index], counts) > 0
}

// Each instruction has gained the block's entries, less one if it comes after a fault there.
spec fn Tally.has_counted(
  self,
  block: Block,
  before: [Size],
  after: [Size],
  failed_at: Size?,
) -> Bool {
  every at in Int(block.start)..Int(block.end) {
    is_cut_off = failed_at is some(fault) and block.start <= fault < at
    count_at(after, at) == count_at(before, at) + @entries(block, before) - Int(is_cut_off)
  }
}
