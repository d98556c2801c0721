// Lays out the cells that a program runs on: the variables, the arrays' sizes, the locals, the
// stack and the constants.

import ./instruction { Array, Local, Variable }
import ./listing { Listing }
import ./step { Cell }

pub type Frame {
  pub readonly variable_count: Size,
  pub readonly array_count: Size,
  pub readonly local_count: Size,
  pub readonly stack_size: Size,
  // What the cells after the variables hold when a run starts, apart from the sizes.
  rest: List<Int>,
}

pub fn Frame.new(listing: Listing) -> Frame {
  // There's always a cell, for a step's unused fields to name.
  var stack_size = 1
  for height in listing.heights {
    if height is some(reached) { stack_size = max(stack_size, reached) }
  }

  rest = List.filled(listing.array_count + listing.local_count + stack_size, 0)
  Frame {
    variable_count: listing.variable_count,
    array_count: listing.array_count,
    local_count: listing.local_count,
    stack_size,
    rest,
  }
}

pub fn Frame.cell_count(self) -> Size { @variable_count + @rest.size }

pub fn variable_cell(variable: Variable) -> Cell { Cell(variable) }

// A run can't change an array's size, so it reads that from a cell, as it would a constant.
pub fn Frame.size_cell(self, array: Array) -> Cell { Cell(@variable_count + Int(array)) }

pub fn Frame.local_cell(self, local: Local) -> Cell {
  Cell(@variable_count + @array_count + Int(local))
}

// Returns the cell of the value that has this many below it on the stack.
pub fn Frame.stack_cell(self, depth: Size) -> Cell {
  Cell(@variable_count + @array_count + @local_count + depth)
}

// What a cell after the variables holds when a run starts, unless it's an array's size.
pub spec fn Frame.start_value(self, cell: Int) -> Int? { @rest.get(cell - @variable_count) }

pub fn Frame.add_constant(edit self, value: Int) { @rest.push(value) }

// Makes the variables into a whole frame, by adding the other cells after them.
pub inline fn Frame.set_up(self, edit variables: List<Int>, arrays: [List<Int>]) {
  variables.extend(@rest)
  for index, items in arrays { variables[@variable_count + index] = items.size }
}

pub inline fn Frame.stack(self, cells: [Int], height: Size) -> List<Int> {
  start = @stack_cell(0)
  copy cells[start..start + height]
}
