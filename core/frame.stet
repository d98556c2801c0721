// Lays out the cells that a program runs on: the variables, the arrays' sizes, the stack and the
// constants.

import ./instruction { Array, Variable }
import ./listing { Listing }
import ./step { Cell }

pub type Frame {
  sizes_start: Size,
  stack_start: Size,
  pub readonly stack_size: Size,
  // What each cell holds when a run starts, apart from the variables and the sizes.
  cells: List<Int>,
  constants: Map<Int, Cell> = Map(),
}

pub fn Frame.new(listing: Listing) -> Frame {
  // There's always a cell, for a step's unused fields to name.
  var stack_size = 1
  for height in listing.heights {
    if height is some(reached) { stack_size = max(stack_size, reached) }
  }

  sizes_start = listing.variable_count
  stack_start = sizes_start + listing.array_count
  Frame { sizes_start, stack_start, stack_size, cells: List.filled(stack_start + stack_size, 0) }
}

pub fn Frame.cell_count(self) -> Size { @cells.size }

pub fn variable_cell(variable: Variable) -> Cell { Cell(variable) }

// A run can't change an array's size, so it reads that from a cell, as it would a constant.
pub fn Frame.size_cell(self, array: Array) -> Cell { Cell(@sizes_start + Int(array)) }

// Returns the cell of the value that has this many below it on the stack.
pub fn Frame.stack_cell(self, depth: Size) -> Cell { Cell(@stack_start + depth) }

// Adds a cell for the constant, unless it has one.
pub fn Frame.constant_cell(edit self, value: Int) -> Cell {
  cell = @constants.get_or_insert(value, Cell(@cells.size))
  if cell == @cells.size { @cells.push(value) }
  cell
}

pub fn Frame.starting_cells(self, variables: [Int], arrays: [List<Int>]) -> List<Int> {
  var cells = copy @cells
  cells[..@sizes_start].copy_from(variables)
  for index in 0..@stack_start - @sizes_start { cells[@sizes_start + index] = arrays[index].size }
  cells
}

pub fn Frame.save_variables(self, cells: [Int], edit variables: [Int]) {
  variables.copy_from(cells[..@sizes_start])
}

pub fn Frame.stack(self, cells: [Int], height: Size) -> List<Int> {
  copy cells[@stack_start..@stack_start + height]
}
