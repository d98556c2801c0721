// A plain stack machine, which says what a program should do. It calls none of the package's code.

import fusevm { Fault, Instruction, Reason }

// A program, with the position of each of its labels. It doesn't have the final halt.
pub data Script {
  instructions: List<Instruction>,
  places: List<Size>,
  variable_count: Size = 3,
  array_count: Size = 2,
  local_count: Size = 0,
}

pub data State { variables: List<Int>, arrays: List<List<Int>> }
pub type Ending = halted(List<Int>) | failed(Fault)

// Everything that a host can see of a run.
pub data Outcome { ending: Ending, state: State }

// Also returns how often each instruction ran, including the final halt.
pub fn run(script: Script, take state: State, max_jumps: Size) -> (Outcome, List<Int>) {
  instructions = script.instructions + [Instruction.halt]
  var machine = Machine { state }, counts = List.filled(instructions.size, 0)
  var at = 0, jumps = 0
  loop {
    counts[at] += 1
    if instructions[at] == :halt {
      return (Outcome { ending: :halted(machine.stack), state: machine.state }, counts)
    }

    at = {
      if machine.step(instructions[at]) is some(label) {
        jumps += 1
        if jumps > max_jumps { fail Reason.too_many_jumps }
        script.places[label]
      } else {
        at + 1
      }
    } catch reason {
      return (Outcome { ending: :failed(Fault { at, reason }), state: machine.state }, counts)
    }
  }
}

type Machine { state: State, stack: List<Int> = [], locals: Map<Int, Int> = Map() }

// Returns the label to jump to, if there is one.
fn Machine.step(edit self, instruction: Instruction) -> Int? {
  match instruction {
    :push(value) => @stack.push(value)
    :load(variable) => @stack.push(@state.variables[Int(variable)])
    :store(variable) => @state.variables[Int(variable)] = @pop()
    :load_local(local) => @stack.push(@locals.get(Int(local)) else 0)
    :store_local(local) => @locals[Int(local)] = @pop()
    :dup => {
      top = @pop()
      @stack.extend([top, top])
    }
    :drop => _ = @pop()
    :swap => @stack.swap(@stack.size - 1, @stack.size - 2)
    :get(array) => {
      index = @pop_index(Int(array))
      @stack.push(@state.arrays[Int(array)][index])
    }
    :set(array) => {
      value = @pop()
      index = @pop_index(Int(array))
      @state.arrays[Int(array)][index] = value
    }
    :size(array) => @stack.push(@state.arrays[Int(array)].size)
    :jump(label) => return Int(label)
    :jump_if(label) => if @pop() != 0 { return Int(label) }
    :jump_unless(label) => if @pop() == 0 { return Int(label) }
    else => {
      right = @pop()
      left = @pop()
      @stack.push(Int.of(exact(left, instruction, right)) else fail Reason.overflow)
    }
  }

  none
}

fn Machine.pop(edit self) -> Int { @stack.pop() else panic("the stack is empty") }

fn Machine.pop_index(edit self, array: Int) -> Int {
  index = @pop()
  if index < 0 or index >= @state.arrays[array].size { fail Reason.index_out_of_range }
  index
}

fn exact(a: i128, operator: Instruction, b: i128) -> i128 {
  if operator is :divide | :remainder and b == 0 { fail Reason.division_by_zero }
  if operator is :shift_left | :shift_right and (b < 0 or b > 63) { fail Reason.shift_out_of_range }

  match operator {
    :add => a + b
    :subtract => a - b
    :multiply => a * b
    :divide => a / b
    :remainder => a - a / b * b
    :bit_and => a & b
    :bit_or => a | b
    :bit_xor => a ^ b
    :shift_left => Int.wrap(a * (i128(1) << Int(b)))
    :shift_right => a >> Int(b)
    :equal => Int(a == b)
    :not_equal => Int(a != b)
    :less => Int(a < b)
    :less_or_equal => Int(a <= b)
    :greater => Int(a > b)
    :greater_or_equal => Int(a >= b)
    else => panic("not an operator")
  }
}
