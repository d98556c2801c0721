// A short `if` doesn't wait on memory for an item that it jumps over.

import fusevm { Array, Instruction, Label, Program, Trial, Variable }
import ./harness { TooSlow, builder_with_names, fused_for, takes_under }

const i = Variable(0)
const far = Variable(1)
const total = Variable(2)
const zero = Variable(3)
const stride = Variable(4)
const large = Array(0)
const pass = Array(1)  // Its one item is a copy of i.
const skip = Label(0)

// It takes 256 MB, so that most of it is in no cache.
const large_size = 1 << 25
const long_stride = 20_737_779

// These jump on every pass of the loop but the first.
const first_conditions: List<List<Instruction>> = [
  [:load(i), :jump_if(skip)],
  [:load(i), :load(zero), :greater, :jump_if(skip)],
  [:push(0), :get(pass), :jump_if(skip)],
  [:push(0), :get(pass), :load(zero), :greater, :jump_if(skip)],
]

// These never jump, since each of the large array's items is 1.
const later_conditions: List<List<Instruction>> = [
  [],
  [:load(far), :get(large), :jump_unless(skip)],
  [:load(far), :get(large), :load(zero), :less, :jump_if(skip)],
  [:push(0), :get(pass), :load(far), :get(large), :greater, :jump_if(skip)],
]

// Each is the right side of `total = …`.
const expressions: List<List<Instruction>> = [
  [:load(total), :push(1), :add],
  [:load(far), :get(large)],
  [:load(total), :load(far), :get(large), :add],
  [:load(total), :load(far), :get(large), :subtract],
  [:load(total), :load(far), :get(large), :push(3), :multiply, :add],
  [:load(total), :load(far), :get(large), :push(3), :multiply, :subtract],
  [:load(total), :load(far), :get(large), :push(3), :divide, :add],
]

pub fn check() {
  var memory = in_a_loop([]).new_memory()
  memory.array(large) = List.filled(large_size, 1)
  memory.array(pass) = [0]
  for statement in far_statements() {
    program = in_a_loop(statement)

    // A trial that's stopped after its first pass has only seen the body entered, so it's masked.
    var first_pass = Trial.new(program)
    _ = first_pass.run(edit memory, max_jumps: 0) catch _ { [] }
    for fused in [fused_for(program, edit memory), first_pass.fuse().program] {
      is_steady = takes_under(3.0, turn => {
        memory.variable(stride) = [0, long_stride][turn]
        _ = fused.run(edit memory)
      })

      if not is_steady { fail TooSlow { what: "it waits for far items: {statement}" } }
    }

    memory.variable(stride) = long_stride
    programs = [copy program, fused_for(program, edit memory)]
    if not takes_under(1.0, turn => { _ = programs[turn].run(edit memory) }) {
      fail TooSlow { what: "no quicker fused: {statement}" }
    }
  }
}

fn far_statements() -> List<List<Instruction>> {
  var statements = List<List<Instruction>>()
  for first in first_conditions {
    for later in later_conditions {
      for expression in expressions {
        statements.push(first + later + expression + [Instruction.store(total)])
      }
    }
  }

  statements
}

// The loop counts i up from 0, and moves `far` around the large array by the stride.
fn in_a_loop(statement: [Instruction]) -> Program {
  var code = builder_with_names(variables: 5, arrays: 2, labels: 1)
  top = code.label()
  code.emit([:push(0), :store(i)])
  code.place(top)
  code.emit([:load(far), :load(stride), :add, :push(large_size - 1), :bit_and, :store(far)])
  code.emit([:push(0), :load(i), :set(pass)])
  code.emit(statement)
  code.place(skip)
  code.emit([:load(i), :push(1), :add, :store(i), :load(i), :push(20_000), :less, :jump_if(top)])
  code.finish()
}
