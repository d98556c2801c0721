// Makes the one op that does a site's instructions.

import ./catalog { Fusion, Part }
import ./frame { zero_cell }
import ./instruction { Instruction }
import ./machine { Cell, Op, Opcode }

// Each comparison has its own opcodes, so that a fused branch needs no second dispatch to choose
// it.
table Test         | compare: Opcode   | branch: Opcode           | item: Opcode           | step: Opcode {
  equal            | :equal            | :branch_equal            | :item_equal            | :step_equal
  not_equal        | :not_equal        | :branch_not_equal        | :item_not_equal        | :step_not_equal
  less             | :less             | :branch_less             | :item_less             | :step_less
  less_or_equal    | :less_or_equal    | :branch_less_or_equal    | :item_less_or_equal    | :step_less_or_equal
  greater          | :greater          | :branch_greater          | :item_greater          | :step_greater
  greater_or_equal | :greater_or_equal | :branch_greater_or_equal | :item_greater_or_equal | :step_greater_or_equal
}

table Test.negated(self) -> Test {
  :equal            => :not_equal
  :not_equal        => :equal
  :less             => :greater_or_equal
  :less_or_equal    => :greater
  :greater          => :less_or_equal
  :greater_or_equal => :less
}

// The same test, with its operands exchanged.
table Test.mirrored(self) -> Test {
  :equal            => :equal
  :not_equal        => :not_equal
  :less             => :greater
  :less_or_equal    => :greater_or_equal
  :greater          => :less
  :greater_or_equal => :less_or_equal
}

// singles has the op that each of the instructions would be by itself.
pub fn fused_op(fusion: Fusion, instructions: [Instruction], singles: [Op]) -> Op {
  steps = without_moves(instructions, singles)
  (first, last) = (steps[0], steps[steps.size - 1])
  both = Op { ..first, to: last.to, target: last.target, last_at: last.at }

  match fusion {
    :assign | :calculate | :get_item | :set_item | :test_branch => first
    :add_product => Op { ..both, opcode: :multiply_add, z: last.x }
    :multiply_add => Op { ..both, opcode: :multiply_add, z: last.y }
    :get_at_sum => Op { ..both, opcode: :get_at_sum, array: last.array }
    :add_item => Op { ..both, opcode: :add_item, z: last.x }
    :compare_branch => Op { ..both, opcode: jump_test(first, last).branch }
    :test_item_branch => Op { ..both, opcode: test_of(last).item, z: zero_cell }
    :left_item_branch => Op { ..both, opcode: jump_test(steps[1], last).item, z: steps[1].y }
    :right_item_branch => {
      Op { ..both, opcode: jump_test(steps[1], last).mirrored().item, z: steps[1].x }
    }
    :step_jump => Op { ..both, opcode: :step_jump, to: first.to }
    :step_branch => {
      opcode = jump_test(steps[1], last).step
      Op { ..both, opcode, to: first.to, z: steps[1].x, w: steps[1].y }
    }
  }
}

// Returns the test under which a comparison and the branch on its result would jump.
fn jump_test(comparison: Op, branch: Op) -> Test {
  if test_of(branch) == :not_equal { test_of(comparison) } else { test_of(comparison).negated() }
}

fn test_of(op: Op) -> Test {
  Test.all.first_where(kind => op.opcode == kind.compare or op.opcode == kind.branch)
    else panic("the pattern has a comparison or a branch here")
}

// Drops the moves to and from the stack. A source's cell is read by the op that would have popped
// it, and a result goes straight to its variable. Reading a source late is safe because no pattern
// has a store between a source and its use.
fn without_moves(instructions: [Instruction], singles: [Op]) -> List<Op> {
  var steps = List<Op>(), sources = Map<Cell, Cell>()
  for index, instruction in instructions {
    op = singles[index]
    if Part.source.matches(instruction) {
      sources[op.to] = op.x
    } else if instruction is :store(_) and not steps.is_empty() {
      steps[steps.size - 1].to = op.to
    } else {
      x = sources.swap_remove(op.x) else op.x
      y = sources.swap_remove(op.y) else op.y
      steps.push(Op { ..op, x, y })
    }
  }

  steps
}
