// Code that's ready to run, and the memory that it runs on.

import ./calls { CallStack }
import ./frame { Frame }
import ./instruction { Array, Variable }
import ./machine { Fault, Stop }
import ./step { Code, Step }

pub data Executable { frame: Frame, code: Code }

// If the code isn't fused, these are the instructions' steps, one for each.
pub fn Executable.singles(self) -> [Step] {
  claim result == @own_steps()

  @code.steps[..@code.positions.size]
}

// The steps, without the spare ones.
pub spec fn Executable.own_steps(self) -> [Step] {
  @code.steps[..min(@code.positions.size, @code.steps.size)]
}

// A program's variables and arrays. They keep their values from one run to the next. Between runs,
// `calls` is empty.
pub type Memory {
  variables: List<Int>,
  arrays: List<List<Int>>,
  calls: CallStack = CallStack.new(),
}

pub Memory is Equal

// Returns the variable itself, which the host can read or assign to.
pub fn Memory.variable(self, variable: Variable) -> edit Int { @variables[Int(variable)] }

// Returns the array itself, which the host can read, change or assign to.
pub fn Memory.array(self, array: Array) -> edit List<Int> { @arrays[Int(array)] }

pub fn Executable.new_memory(self) -> Memory {
  var variables = List<Int>()
  variables.reserve_exact(@frame.cell_count())
  variables.grow_by(@frame.variable_count, 0)
  Memory { variables, arrays: List.filled(@frame.array_count, List<Int>()) }
}

// Sets up the cells for a way of executing the code, and says what came of it.
pub inline fn Executable.run_with(
  self,
  edit memory: Memory,
  max_stack: Size,
  execute: fn(edit [Int], edit [List<Int>], edit CallStack) -> Stop,
) -> List<Int> fails Fault {
  require memory.variables.size == @frame.variable_count, "the memory is for another program"
  require memory.arrays.size == @frame.array_count, "the memory is for another program"

  // The run works in the memory's own lists. They keep the room, so a later run allocates nothing
  // but its result.
  @frame.set_up(edit memory.variables, memory.arrays)
  if @frame.array_count == 0 { memory.arrays.push([]) }
  memory.calls.allow(max_stack)
  stop = execute(edit memory.variables, edit memory.arrays, edit memory.calls)

  last = @code.steps[stop.step()]
  values = if stop.reason is none {
    copy memory.variables[last.stack()..last.stack() + last.height()]
  } else {
    stop.operands(last, memory.variables)
  }

  memory.variables.truncate(@frame.variable_count)
  if @frame.array_count == 0 { memory.arrays.clear() }
  if stop.reason is some(reason) {
    calls = memory.calls.open.map(call => Size(@code.positions[call.step]))
    memory.calls.clear()
    fail Fault { at: @code.positions[stop.step()], reason, calls, operands: values }
  }

  memory.calls.clear()
  values
}
