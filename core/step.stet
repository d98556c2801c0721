// The form in which the machine runs a program.
//
// The stack's height at each instruction is known before a run, so there's no stack pointer.
// Variables, constants and places on the stack are all cells of one frame, and each step names the
// cells that it reads and writes.

import ./division { Shift }
import ./opcode { Opcode }

pub type Cell = u32

// One operation. A dispatch does the steps of one opcode, which is written in the first of them.
// Each step uses only some of the fields.
pub data Step {
  opcode: Opcode,
  // Whether x is the result of the step before, and no other step reads that.
  is_linked: Bool = false,
  // Only a division by a constant has a shift, and it can't fail or jump. So any other step uses
  // this byte for `given` and is_branch. Another would make each step 8 bytes larger.
  shift: Shift = 0,
  to: Cell = 0,
  x: Cell = 0,
  y: Cell = 0,
  array: u32 = 0,
  // The step that a jump or a call lands on. The rest of a call's fields are in calls.stet.
  target: u32 = 0,
  // A test's range starts at `constant`, and has `span` more numbers. It may wrap around. A
  // division by a constant has its reciprocal in `constant` and `shift`.
  constant: Int = 0,
  span: u64 = 0,
}

// The values that a step's instruction was given, in terms of the step's own operands. It's only
// known of a step that can fail. A jump on a comparison is given one or zero if it's taken.
pub type Given = nothing | x | x_y | y_x | x_negated_y | one | zero | arguments

// It's added to a jump's shift, above its `given`.
const branch_mark = 32

pub fn Step.given(self) -> Given { Given.all[@shift % branch_mark] }

pub spec fn Step.is_given(self, given: Given) -> Bool { @shift % branch_mark == Int(given) }

pub fn Step.with_given(self, given: Given) -> Step { Step { ..self, shift: Shift(Int(given)) } }

// Whether a jump inside a site really branches, and doesn't just mask the steps that it jumps over.
pub inline fn Step.is_branch(self) -> Bool { @shift >= branch_mark }

pub fn Step.as_branch(self) -> Step { Step { ..self, shift: @shift % branch_mark + branch_mark } }

pub inline fn Step.admits(self, value: Int) -> Bool {
  claim result == is_in_range(value, @constant, @span)

  u64.wrap(value -% @constant) <= @span
}

// A range that passes the largest Int goes on from the smallest.
pub spec fn is_in_range(value: Int, first: Int, span: u64) -> Bool {
  first <= value <= first + span or value + (1 << 64) <= first + span
}

// No opcode has more steps than this.
pub const max_steps = 10

pub data Code {
  // There are max_steps spare ones at the end, so that a dispatch needs only one test of its index.
  steps: List<Step>,
  // The original instruction that each step's fault names.
  positions: List<u32>,
  cell_count: Size,
  array_count: Size,
}
  // This is tested once, as the code is made, so that the loop needn't test each cell and array.
  where steps.all(
    step => step.to < cell_count
      and step.x < cell_count
      and step.y < cell_count
      and step.array < array_count
      and step.target + max_steps <= steps.size
  )
