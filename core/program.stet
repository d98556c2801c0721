// A finished program.

import ./executable { Executable, Memory }
import ./listing { Listing }
import ./lowering { unfused }
import ./machine { Fault }
import ./packing { Packed }
import ./translation { jumps_as_listed }

// At a nanosecond for each jump, a run would take over two years to reach this.
pub const no_jump_limit: Size = 1 << 56

pub const default_max_stack: Size = 1_000_000

// An unfused program is usually given a trial, which shares its parts. A fused one is usually kept
// for longer, and only needs its instructions if it's tried again.
internal type Origin = unfused(Frozen<Listing>) | fused(Packed)

pub type Program {
  internal readonly executable: Frozen<Executable>,
  internal readonly origin: Origin,
}
  claim if @origin is :unfused(listing) { jumps_as_listed(@executable.own_steps(), listing.value) }

pub fn of_listing(take listing: Listing) -> Program {
  Program { executable: Frozen.of(unfused(listing)), origin: :unfused(Frozen.of(listing)) }
}

pub fn of_fused(listing: Listing, take executable: Executable) -> Program {
  Program { executable: Frozen.of(executable), origin: :fused(Packed(listing)) }
}

// Returns the instructions, and the code that has a dispatch for each of them.
internal fn Program.original(self) -> (Frozen<Listing>, Frozen<Executable>) {
  claim jumps_as_listed(result.1.own_steps(), result.0.value)

  match @origin {
    :unfused(listing) => (listing, @executable)
    :fused(packed) => {
      listing = Frozen.of(packed.unpack())
      (listing, Frozen.of(unfused(listing.value)))
    }
  }
}

// Returns memory in which each variable is 0 and each array is empty.
pub fn Program.new_memory(self) -> Memory { @executable.new_memory() }

// Runs the program, and returns what it left on the stack, with the top last. If it fails, memory
// keeps what was written before the fault. To stop a script that may never end, pass max_jumps.
// That only counts jumps and calls, so to limit the run's time, use tasks.isolated (README.md).
// Of max_stack, each open call holds 1, its routine's locals and its caller's waiting values.
pub fn Program.run(
  self,
  edit memory: Memory,
  max_jumps: Size = no_jump_limit,
  max_stack: Size = default_max_stack,
) -> List<Int> fails Fault {
  @executable.run_with(edit memory, max_stack, (edit cells, edit arrays, edit calls) => {
    machine.run(@executable.code, edit cells, edit arrays, edit calls, max_jumps)
  })
}
