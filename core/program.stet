// A finished program, and the memory that it runs on.

import ./candidates { Candidate }
import ./frame { Frame }
import ./instruction { Array, Variable }
import ./listing { Listing }
import ./lowering { lower }
import ./machine { Fault }
import ./step { Code }
import ./translation { translate }

// At a nanosecond for each jump, a run would take over two years to reach this.
pub const no_jump_limit: Size = 1 << 56

pub type Program { internal listing: Listing, frame: Frame, internal code: Code }

// A program's variables and arrays. They keep their values from one run to the next.
pub type Memory { variables: List<Int>, arrays: List<List<Int>> }

pub Memory is Equal

// Returns the variable itself, which the host can read or assign to.
pub fn Memory.variable(self, variable: Variable) -> edit Int { @variables[Int(variable)] }

// Returns the array itself, which the host can read, change or assign to.
pub fn Memory.array(self, array: Array) -> edit List<Int> { @arrays[Int(array)] }

pub fn of_listing(take listing: Listing, sites: [Candidate] = []) -> Program {
  translation = translate(listing)

  // There's always an array, for a step's unused field to name.
  code = lower(translation, max(listing.array_count, 1), sites)
  Program { listing, frame: take translation.frame, code }
}

// Returns memory in which each variable is 0 and each array is empty.
pub fn Program.new_memory(self) -> Memory {
  Memory {
    variables: List.filled(@listing.variable_count, 0),
    arrays: List.filled(@listing.array_count, List<Int>()),
  }
}

// Runs the program, and returns what it left on the stack, with the top last. If it fails, memory
// keeps what was written before the fault. To stop a script that may never end, pass max_jumps.
pub fn Program.run(self, edit memory: Memory, max_jumps: Size = no_jump_limit) -> List<Int>
    fails Fault {
  @run_watched(edit memory, max_jumps, _ => {})
}

// Runs the program, and calls on_dispatch with the first step of each dispatch.
internal inline fn Program.run_watched(
  self,
  edit memory: Memory,
  max_jumps: Size,
  on_dispatch: fn(Size),
) -> List<Int> fails Fault {
  require memory.variables.size == @listing.variable_count, "the memory is for another program"
  require memory.arrays.size == @listing.array_count, "the memory is for another program"

  var cells = @frame.starting_cells(memory.variables, memory.arrays)
  memory.arrays.grow_to(@code.array_count, [])
  stop = machine.execute(@code, edit cells, edit memory.arrays, max_jumps, on_dispatch)
  memory.arrays.truncate(@listing.array_count)
  @frame.save_variables(cells, edit memory.variables)
  if stop.reason is some(reason) { fail Fault { at: @code.positions[stop.step], reason } }
  @frame.stack(cells, @code.steps[stop.step].constant)
}
