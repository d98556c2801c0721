// Works out how often each instruction has run, from a fused program's counts.
//
// A block is a stretch of instructions that's only entered at its start and only left at its end,
// so that they all run as often, unless one fails. The machine counts each block's first step.

import ./listing { Listing }
import ./step { Code }

type Block {
  start: u32,
  end: u32,
  first_step: u32,
  // The block that its last instruction may jump to.
  target: u32 = 0,
}

// Each block is cut into pieces of up to piece_size instructions, whose counts fill one vector.
type Piece { start: u32, first_step: u32 }

const piece_size = 8

pub type Tally {
  blocks: List<Block>,
  pieces: List<Piece>,
  // The machine's counts, by step, over all the runs.
  pub step_counts: List<Int>,
  // How many instructions faults have kept from running, in blocks that had been entered.
  cut_off: Int = 0,
  // Blocks that add_last_run has yet to look at. It's kept for its room.
  targets: List<u32> = [],
}

pub fn Tally.new(listing: Listing, code: Code) -> Tally {
  is_landing = listing.landings()
  var blocks = List<Block>(), block_at = List<u32>.filled(is_landing.size, 0)
  var start = 0, first_step = 0
  for at, instruction in listing.instructions {
    if instruction.label() is none and instruction is not :halt and not is_landing[at + 1] {
      continue
    }

    while code.positions[first_step] < start { first_step += 1 }

    block_at[start] = u32(blocks.size)
    blocks.push(Block { start: u32(start), end: u32(at + 1), first_step: u32(first_step) })
    start = at + 1
  }

  for edit block in blocks {
    block.target = block_at[listing.target(block.end - 1) else 0]
  }

  var pieces = List<Piece>()
  for block in blocks {
    for at in block.start..block.end by piece_size {
      pieces.push(Piece { start: at, first_step: block.first_step })
    }
  }

  Tally { blocks, pieces, step_counts: List.filled(code.steps.size, 0) }
}

// Returns the sum of the instructions' counts.
pub fn Tally.total(self, counts: [Size]) -> Int {
  @blocks.sum(block => counts[block.start] * (block.end - block.start)) - @cut_off
}

// Brings the instructions' counts up to date after a run, which may have failed at a position.
pub fn Tally.update(edit self, edit counts: [Size], jumps_taken: Int, failed_at: Size?) {
  // Rewriting them all is quickest, unless the run saw little of the program.
  if jumps_taken >= @blocks.size / 16 and @cut_off == 0 {
    rewrite(@pieces, @step_counts, edit counts)
  } else {
    @add_last_run(edit counts)
  }

  if failed_at is some(at) {
    block = @blocks[@blocks.partition_point(block => block.end <= at)]
    for edit count in counts[at + 1..block.end] { count -= 1 }
    @cut_off += block.end - (at + 1)
  }
}

// Each piece overwrites what the one before it spilled.
simd fn rewrite(pieces: [Piece], step_counts: [Int], edit counts: [Size]) {
  for piece in pieces {
    count = Size(step_counts[piece.first_step])
    if piece.start <= counts.size - piece_size {
      for k in 0..piece_size { counts[piece.start + k] = count }
    } else {
      counts[piece.start..].fill(count)
    }
  }
}

// Follows the run from the start, through the blocks whose counts are behind the machine's.
fn Tally.add_last_run(edit self, edit counts: [Size]) {
  var index = 0
  loop {
    if @blocks.get(index) is some(block) and @step_counts[block.first_step] > counts[block.start] {
      entries = @step_counts[block.first_step] - counts[block.start]
      for edit count in counts[block.start..block.end] { count += entries }
      if block.target != 0 { @targets.push(block.target) }
      index += 1
    } else {
      index = @targets.pop() else return
    }
  }
}
