// Lays out the cells that a program runs on: a zero, the variables, the arrays' sizes, the stack
// and the constants.

import ./instruction { Array, Variable }
import ./listing { Listing }
import ./machine { Cell }

// This cell always holds 0. It's also the one that an op's unused fields name.
pub const zero_cell: Cell = 0

const variables_start = 1

pub type Frame {
  sizes_start: Size,
  stack_start: Size,
  // What each cell holds when a run starts, apart from the variables and the sizes.
  cells: List<Int>,
  constants: Map<Int, Cell>,
}

pub fn Frame.new(listing: Listing) -> Frame {
  var stack_size = 0
  for height in listing.heights {
    if height is some(reached) { stack_size = max(stack_size, reached) }
  }

  sizes_start = variables_start + listing.variable_count
  stack_start = sizes_start + listing.array_count
  var cells = List.filled(stack_start + stack_size, 0), constants = Map.of_pairs([(0, zero_cell)])
  for instruction in listing.instructions {
    if instruction is :push(value) and not constants.has(value) {
      constants[value] = Cell(cells.size)
      cells.push(value)
    }
  }

  Frame { sizes_start, stack_start, cells, constants }
}

pub fn Frame.cell_count(self) -> Size { @cells.size }

pub fn variable_cell(variable: Variable) -> Cell { Cell(variables_start + Int(variable)) }

// A run can't change an array's size, so it reads that from a cell, as it would a constant.
pub fn Frame.size_cell(self, array: Array) -> Cell { Cell(@sizes_start + Int(array)) }

// Returns the cell of the value that has this many below it on the stack.
pub fn Frame.stack_cell(self, depth: Size) -> Cell { Cell(@stack_start + depth) }

pub fn Frame.constant_cell(self, value: Int) -> Cell {
  @constants.get(value) else panic("each number that the program pushes has a cell")
}

pub fn Frame.starting_cells(self, variables: [Int], arrays: [List<Int>]) -> List<Int> {
  var cells = copy @cells
  cells[variables_start..@sizes_start].copy_from(variables)
  for index, items in arrays { cells[@sizes_start + index] = items.size }
  cells
}

pub fn Frame.save_variables(self, cells: [Int], edit variables: [Int]) {
  variables.copy_from(cells[variables_start..@sizes_start])
}

pub fn Frame.stack(self, cells: [Int], height: Size) -> List<Int> {
  copy cells[@stack_start..@stack_start + height]
}
