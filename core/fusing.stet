// Makes the one op that does a site's instructions.

import ./catalog { Fusion, Part }
import ./instruction { Instruction }
import ./machine { Cell, Op }

// singles has the op that each of the instructions would be by itself.
pub fn fused_op(fusion: Fusion, instructions: [Instruction], singles: [Op]) -> Op {
  steps = without_moves(instructions, singles)
  (first, last) = (steps[0], steps[steps.size - 1])
  both = Op { ..first, to: last.to, second_at: last.at }

  match fusion {
    :assign | :calculate | :get_item | :set_item | :test_branch => first
    :add_product => Op { ..both, opcode: :multiply_add, z: last.x }
    :multiply_add => Op { ..both, opcode: :multiply_add, z: last.y }
    :get_at_sum => Op { ..both, opcode: :get_at_sum, array: last.array }
    :add_item => Op { ..both, opcode: :add_item, z: last.x }
  }
}

// Drops the moves to and from the stack. A source's cell is read by the op that would have popped
// it, and a result goes straight to its variable. Reading a source late is safe because no pattern
// has a store between a source and its use.
fn without_moves(instructions: [Instruction], singles: [Op]) -> List<Op> {
  var steps = List<Op>(), sources = Map<Cell, Cell>()
  for index, instruction in instructions {
    op = singles[index]
    if Part.source.matches(instruction) {
      sources[op.to] = op.x
    } else if instruction is :store(_) and not steps.is_empty() {
      steps[steps.size - 1].to = op.to
    } else {
      x = sources.swap_remove(op.x) else op.x
      y = sources.swap_remove(op.y) else op.y
      steps.push(Op { ..op, x, y })
    }
  }

  steps
}
