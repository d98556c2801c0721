// Turns instructions into the ops that the machine dispatches.

import ./catalog { Site }
import ./frame { Frame, variable_cell, zero_cell }
import ./fusing { fused_op }
import ./listing { Listing }
import ./machine { Code, Op, Opcode }

// Makes one op for each site, and one for each other instruction. The sites are in order, and don't
// overlap.
pub fn lower(listing: Listing, frame: Frame, sites: [Site]) -> Code {
  instructions = listing.instructions
  singles = List.filled_by(instructions.size, at => single_op(listing, frame, at))

  var ops = List<Op>(), op_at = List<u32?>.filled(instructions.size, none)
  var at = 0, next_site = 0
  while at < instructions.size {
    op_at[at] = u32(ops.size)
    if sites.get(next_site) is some(site) and site.start == at {
      ops.push(fused_op(site.fusion, instructions[at..site.end], singles[at..site.end]))
      at = site.end
      next_site += 1
    } else {
      ops.push(singles[at])
      at += 1
    }
  }

  for edit op in ops {
    op.target = op_at[op.target] else panic("no site swallows a jump's target")
  }

  Code { ops, cell_count: frame.cell_count(), array_count: listing.array_count }
}

// Its target is an instruction's position, until `lower` knows which op that becomes.
fn single_op(listing: Listing, frame: Frame, position: Size) -> Op {
  at = u32(position)

  // Code that no path reaches has no height, and never runs.
  height = listing.heights[position] else return Op { opcode: :skip, at }
  instruction = listing.instructions[position]

  // The result replaces the operands, so it goes where the first of them was.
  first = frame.stack_cell(height - instruction.pops)
  second = first + 1
  target = u32(listing.target(position) else 0)
  operator = Op { opcode: :skip, to: first, x: first, y: second, at }

  match instruction {
    :push(value) => Op { opcode: :move, to: first, x: frame.constant_cell(value), at }
    :load(variable) => Op { opcode: :move, to: first, x: variable_cell(variable), at }
    :store(variable) => Op { opcode: :move, to: variable_cell(variable), x: first, at }
    :dup => Op { opcode: :move, to: second, x: first, at }
    :drop => Op { opcode: :skip, at }
    :swap => Op { opcode: :swap, x: first, y: second, at }
    :add => Op { ..operator, opcode: :add }
    :subtract => Op { ..operator, opcode: :subtract }
    :multiply => Op { ..operator, opcode: :multiply }
    :divide => Op { ..operator, opcode: :divide }
    :remainder => Op { ..operator, opcode: :remainder }
    :bit_and => Op { ..operator, opcode: :bit_and }
    :bit_or => Op { ..operator, opcode: :bit_or }
    :bit_xor => Op { ..operator, opcode: :bit_xor }
    :shift_left => Op { ..operator, opcode: :shift_left }
    :shift_right => Op { ..operator, opcode: :shift_right }
    :equal => Op { ..operator, opcode: :equal }
    :not_equal => Op { ..operator, opcode: :not_equal }
    :less => Op { ..operator, opcode: :less }
    :less_or_equal => Op { ..operator, opcode: :less_or_equal }
    :greater => Op { ..operator, opcode: :greater }
    :greater_or_equal => Op { ..operator, opcode: :greater_or_equal }
    :get(array) => Op { opcode: :get, to: first, x: first, array: u32(array), at }
    :set(array) => Op { opcode: :set, x: first, y: second, array: u32(array), at }
    :size(array) => Op { opcode: :move, to: first, x: frame.size_cell(array), at }
    :jump(_) => Op { opcode: :jump, target, at, last_at: at }
    :jump_if(_) => Op { opcode: :branch_not_equal, x: first, y: zero_cell, target, at, last_at: at }
    :jump_unless(_) => Op { opcode: :branch_equal, x: first, y: zero_cell, target, at, last_at: at }
    :halt => Op { opcode: :halt, at }
  }
}
