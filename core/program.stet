// A finished program, and the memory that it runs on.

import ./candidates { Candidate }
import ./frame { Frame }
import ./instruction { Array, Variable }
import ./listing { Listing }
import ./lowering { lower }
import ./machine { Fault, Stop }
import ./step { Code }
import ./translation { translate }

// At a nanosecond for each jump, a run would take over two years to reach this.
pub const no_jump_limit: Size = 1 << 56

pub type Program { internal listing: Listing, frame: Frame, internal code: Code }

// A program's variables and arrays. They keep their values from one run to the next.
pub type Memory { variables: List<Int>, arrays: List<List<Int>> }

pub Memory is Equal

// Returns the variable itself, which the host can read or assign to.
pub fn Memory.variable(self, variable: Variable) -> edit Int { @variables[Int(variable)] }

// Returns the array itself, which the host can read, change or assign to.
pub fn Memory.array(self, array: Array) -> edit List<Int> { @arrays[Int(array)] }

pub fn of_listing(take listing: Listing, sites: [Candidate] = []) -> Program {
  translation = translate(listing)

  // There's always an array, for a step's unused field to name.
  code = lower(translation, max(listing.array_count, 1), sites)
  Program { listing, frame: take translation.frame, code }
}

// Returns memory in which each variable is 0 and each array is empty.
pub fn Program.new_memory(self) -> Memory {
  var variables = List<Int>()
  variables.reserve_exact(@frame.cell_count())
  variables.grow_by(@frame.variable_count, 0)
  Memory { variables, arrays: List.filled(@frame.array_count, List<Int>()) }
}

// Runs the program, and returns what it left on the stack, with the top last. If it fails, memory
// keeps what was written before the fault. To stop a script that may never end, pass max_jumps.
pub fn Program.run(self, edit memory: Memory, max_jumps: Size = no_jump_limit) -> List<Int>
    fails Fault {
  @run_with(edit memory, (edit cells, edit arrays) => {
    machine.run(@code, edit cells, edit arrays, max_jumps)
  })
}

// Sets up the cells for a way of executing the code, and says what came of it.
internal inline fn Program.run_with(
  self,
  edit memory: Memory,
  execute: fn(edit [Int], edit [List<Int>]) -> Stop,
) -> List<Int> fails Fault {
  require memory.variables.size == @frame.variable_count, "the memory is for another program"
  require memory.arrays.size == @frame.array_count, "the memory is for another program"

  // The run works in the memory's own lists. They keep the room, so a later run allocates nothing
  // but its result.
  @frame.set_up(edit memory.variables, memory.arrays)
  if @frame.array_count == 0 { memory.arrays.push([]) }
  stop = execute(edit memory.variables, edit memory.arrays)

  height = if stop.reason is none { @code.steps[stop.step()].constant } else { 0 }
  stack = @frame.stack(memory.variables, height)
  memory.variables.truncate(@frame.variable_count)
  if @frame.array_count == 0 { memory.arrays.clear() }
  if stop.reason is some(reason) { fail Fault { at: @code.positions[stop.step()], reason } }
  stack
}
