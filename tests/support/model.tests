// A plain stack machine, which says what a program should do. It calls none of the package's code.

import fusevm { Fault, Instruction, Label, Reason, Routine }

// A program, with the position of each of its labels. It has the instruction that closes each
// part, but for the last.
pub data Script {
  instructions: List<Instruction>,
  places: List<Size>,
  variable_count: Size = 3,
  array_count: Size = 2,
  // The main script's. Those of each part are numbered on from them.
  local_count: Size = 0,
  parts: List<Part> = [],
}

pub data Part { routine: Routine, start: Size, takes: Size, gives: Size, local_count: Size }

pub fn Script.emit(edit self, instructions: [Instruction]) { @instructions.extend(instructions) }

pub fn Script.label(edit self) -> Label {
  @places.push(0)
  Label(@places.size - 1)
}

pub fn Script.place(edit self, label: Label) { @places[Int(label)] = @instructions.size }

pub fn Script.closed(self) -> List<Instruction> {
  @instructions + [if @parts.is_empty() { Instruction.halt } else { :leave }]
}

pub fn Script.part_of(self, routine: Routine) -> Part {
  @parts.first_where(part => part.routine == routine) else panic("each routine has a part")
}

// Whether it's a routine's first instruction, or comes after a call.
pub fn Script.is_entry(self, at: Size) -> Bool {
  @parts.any(part => part.start == at) or @instructions.get(at - 1) is some(:call(_))
}

// How many values an instruction takes from the stack. It only matters for one that can fail.
fn Script.operand_count(self, instruction: Instruction) -> Size {
  match instruction {
    :jump(_) => 0
    :get(_) | :jump_if(_) | :jump_unless(_) => 1
    :call(routine) => @part_of(routine).takes
    else => 2
  }
}

pub data State { variables: List<Int>, arrays: List<List<Int>> = [] }
pub type Ending = halted(List<Int>) | failed(Fault)

// Everything that a host can see of a run.
pub data Outcome { ending: Ending, state: State }

// Also returns how often each instruction ran, including the one that closes the last part.
pub fn run(
  script: Script,
  take state: State,
  max_jumps: Size,
  max_stack: Size = 1_000_000,
) -> (Outcome, List<Int>) {
  instructions = script.closed()
  var machine = Machine { state }, counts = List.filled(instructions.size, 0)
  var at = 0, jumps = 0
  loop {
    counts[at] += 1
    if instructions[at] == :halt {
      return (Outcome { ending: :halted(machine.stack), state: machine.state }, counts)
    }

    // The instruction's operands are whatever is on top of the stack before it runs.
    operands = copy machine.stack.last_items(script.operand_count(instructions[at]))
    at = {
      if instructions[at] is :call(routine) {
        jumps += 1
        if jumps > max_jumps { fail Reason.too_many_jumps }
        machine.call(at, script.part_of(routine), max_stack)
      } else if instructions[at] == :leave {
        machine.leave()
      } else if machine.step(instructions[at]) is some(label) {
        jumps += 1
        if jumps > max_jumps { fail Reason.too_many_jumps }
        script.places[label]
      } else {
        at + 1
      }
    } catch reason {
      calls = machine.callers.map(caller => caller.at)
      return (
        Outcome { ending: :failed(Fault { at, reason, calls, operands }), state: machine.state },
        counts,
      )
    }
  }
}

// Each call has a new stack and new locals, and its caller's are put aside.
type Machine {
  state: State,
  stack: List<Int> = [],
  locals: Map<Int, Int> = Map(),
  callers: List<Caller> = [],
}

type Caller { at: Size, stack: List<Int>, locals: Map<Int, Int>, holds: Int }

// This and `leave` return the position to go on from.
fn Machine.call(edit self, at: Size, part: Part, max_stack: Size) -> Int {
  waiting = @stack.size - part.takes
  holds = 1 + part.local_count + waiting
  if @callers.sum(caller => caller.holds) + holds > max_stack { fail Reason.out_of_stack }
  @callers.push(Caller { at, stack: @stack[..waiting], locals: @locals, holds })
  @stack.remove_range(0, waiting)
  @locals = Map()
  part.start
}

fn Machine.leave(edit self) -> Int {
  caller = @callers.pop() else panic("no call is open")
  @stack = caller.stack + @stack
  @locals = caller.locals
  caller.at + 1
}

// Returns the label to jump to, if there is one.
fn Machine.step(edit self, instruction: Instruction) -> Int? {
  match instruction {
    :push(value) => @stack.push(value)
    :load(variable) => @stack.push(@state.variables[Int(variable)])
    :store(variable) => @state.variables[Int(variable)] = @pop()
    :load_local(local) => @stack.push(@locals.get(Int(local)) else 0)
    :store_local(local) => @locals[Int(local)] = @pop()
    :dup => {
      top = @pop()
      @stack.extend([top, top])
    }
    :drop => _ = @pop()
    :swap => @stack.swap(@stack.size - 1, @stack.size - 2)
    :get(array) => {
      index = @pop_index(Int(array))
      @stack.push(@state.arrays[Int(array)][index])
    }
    :set(array) => {
      value = @pop()
      index = @pop_index(Int(array))
      @state.arrays[Int(array)][index] = value
    }
    :size(array) => @stack.push(@state.arrays[Int(array)].size)
    :jump(label) => return Int(label)
    :jump_if(label) => if @pop() != 0 { return Int(label) }
    :jump_unless(label) => if @pop() == 0 { return Int(label) }
    else => {
      right = @pop()
      left = @pop()
      @stack.push(Int.of(exact(left, instruction, right)) else fail Reason.overflow)
    }
  }

  none
}

fn Machine.pop(edit self) -> Int { @stack.pop() else panic("the stack is empty") }

fn Machine.pop_index(edit self, array: Int) -> Int {
  index = @pop()
  if index < 0 or index >= @state.arrays[array].size { fail Reason.index_out_of_range }
  index
}

fn exact(a: i128, operator: Instruction, b: i128) -> i128 {
  if operator is :divide | :remainder and b == 0 { fail Reason.division_by_zero }
  if operator is :shift_left | :shift_right and (b < 0 or b > 63) { fail Reason.shift_out_of_range }

  match operator {
    :add => a + b
    :subtract => a - b
    :multiply => a * b
    :divide => a / b
    :remainder => a - a / b * b
    :bit_and => a & b
    :bit_or => a | b
    :bit_xor => a ^ b
    :shift_left => Int.wrap(a * (i128(1) << Int(b)))
    :shift_right => a >> Int(b)
    :equal => Int(a == b)
    :not_equal => Int(a != b)
    :less => Int(a < b)
    :less_or_equal => Int(a <= b)
    :greater => Int(a > b)
    :greater_or_equal => Int(a >= b)
    else => panic("not an operator")
  }
}
