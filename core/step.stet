// The form in which the machine runs a program.
//
// The stack's height at each instruction is known before a run, so there's no stack pointer.
// Variables, constants and places on the stack are all cells of one frame, and each step names the
// cells that it reads and writes.

import ./calls { Call }
import ./division { Shift }
import ./opcode { Opcode }

pub type Cell = u32

// One operation. A dispatch does the steps of one opcode, which is written in the first of them.
// Each step uses only some of the fields.
pub data Step {
  opcode: Opcode,
  // Whether x is the result of the step before, and no other step reads that.
  is_linked: Bool = false,
  tag: Tag = Tag {},
  to: Cell = 0,
  x: Cell = 0,
  y: Cell = 0,
  array: u32 = 0,
  // The step that a jump or a call lands on.
  target: u32 = 0,
  numbers: Numbers = Numbers {},
}

// To keep a step to 40 bytes, what only some kinds of step have is packed into these two. Only this
// file can look inside them, and the functions below give each meaning its name.
//
//   The step       Its tag                Its numbers
//   push                                  constant
//   add, inc       given                  constant
//   divk, remk     shift                  reciprocal
//   cmp, cmpk                             range
//   a jump         given, is_branch       range
//   call           given                  the call's takes and local_count
//   halt, leave                           height
//   any other      given, if it can fail
//
// A shift can share with the others because a division by a constant can't fail or jump.
pub type Tag { bits: Shift = 0 }
pub type Numbers { first: Int = 0, second: u64 = 0 }

// The values that a step's instruction was given, in terms of the step's own operands. It's only
// known of a step that can fail. A jump on a comparison is given one or zero if it's taken.
pub type Given = nothing | x | x_y | y_x | x_negated_y | one | zero | arguments

// It's added to a jump's tag, above its `given`.
const branch_mark = 32

pub fn Step.given(self) -> Given { Given.all[@tag.bits % branch_mark] }

pub spec fn Step.is_given(self, given: Given) -> Bool { @tag.bits % branch_mark == Int(given) }

pub fn Step.with_given(self, given: Given) -> Step {
  Step { ..self, tag: Tag { bits: Shift(Int(given)) } }
}

// Whether a jump inside a site really branches, and doesn't just mask the steps that it jumps over.
pub inline fn Step.is_branch(self) -> Bool { @tag.bits >= branch_mark }

pub fn Step.as_branch(self) -> Step {
  Step { ..self, tag: Tag { bits: @tag.bits % branch_mark + branch_mark } }
}

// The two jumps differ at most in whether they're branches.
pub spec fn Step.is_same_jump(self, other: Step) -> Bool {
  self == Step { ..other, tag: @tag }
    and every given: Given { @is_given(given) == other.is_given(given) }
}

// What a push gives or an inc adds. An add has its y here if that's a constant, and otherwise 0.
pub inline fn Step.constant(self) -> Int { @numbers.first }

pub fn Step.with_constant(self, constant: Int) -> Step {
  Step { ..self, numbers: Numbers { first: constant } }
}

// A division by a constant multiplies by this, and then shifts (division.stet).
pub inline fn Step.reciprocal(self) -> Int { @numbers.first }

pub inline fn Step.shift(self) -> Shift { @tag.bits }

pub fn Step.with_reciprocal(self, reciprocal: Int, shift: Shift) -> Step {
  Step { ..self, tag: Tag { bits: shift }, numbers: Numbers { first: reciprocal } }
}

// A halt returns the `height` values that start at the cell `stack`.
pub fn halt_step(stack: Cell, height: Size) -> Step {
  claim result.stack() == stack and result.height() == height

  Step { opcode: :halt, x: stack, numbers: Numbers { first: height } }
}

// A leave gives its caller this many values.
pub fn leave_step(height: Size) -> Step {
  claim result.height() == height

  Step { opcode: :leave, numbers: Numbers { first: height } }
}

pub inline fn Step.stack(self) -> Cell { @x }

pub inline fn Step.height(self) -> Int { @numbers.first }

// A call's cells go in the fields that Code tests.
pub fn call_step(call: Call, target: u32) -> Step {
  claim result.call() == call and result.target == target and result.is_given(:arguments)

  Step {
    opcode: :call,
    to: call.callee,
    x: call.arguments,
    y: call.caller,
    target,
    numbers: Numbers { first: call.takes, second: u64(call.local_count) },
  }.with_given(:arguments)
}

pub inline fn Step.call(self) -> Call {
  Call {
    caller: @y,
    callee: @to,
    arguments: @x,
    takes: @numbers.first,
    local_count: u32(@numbers.second),
  }
}

// A test's range starts at `first`, and has `span` more numbers. It may wrap around.
pub fn Step.with_range(self, first: Int, span: u64) -> Step {
  Step { ..self, numbers: Numbers { first, second: span } }
}

pub inline fn Step.admits(self, value: Int) -> Bool {
  claim result == @has_in_range(value)

  u64.wrap(value -% @numbers.first) <= @numbers.second
}

pub spec fn Step.has_in_range(self, value: Int) -> Bool {
  is_in_range(value, @numbers.first, @numbers.second)
}

// A range that passes the largest Int goes on from the smallest.
pub spec fn is_in_range(value: Int, first: Int, span: u64) -> Bool {
  first <= value <= first + span or value + (1 << 64) <= first + span
}

// No opcode has more steps than this.
pub const max_steps = 10

pub data Code {
  // There are max_steps spare ones at the end, so that a dispatch needs only one test of its index.
  steps: List<Step>,
  // The original instruction that each step's fault names.
  positions: List<u32>,
  cell_count: Size,
  array_count: Size,
}
  // This is tested once, as the code is made, so that the loop needn't test each cell and array.
  where steps.all(
    step => step.to < cell_count
      and step.x < cell_count
      and step.y < cell_count
      and step.array < array_count
      and step.target + max_steps <= steps.size
  )
