// Lays out the cells that a program runs on: the variables, the arrays' sizes, a window for each
// part, and the constants.

import ./instruction { Array, Local, Variable }
import ./listing { Listing }
import ./outline { Part }
import ./step { Cell }

// A part's own cells, which are its locals, a mark for calls.stet, and then its stack.
pub data Window { start: Cell, part: Part }

pub fn Window.mark(self) -> Cell { Cell(@start + @part.local_count) }

pub fn Window.local_cell(self, local: Local) -> Cell {
  Cell(@start + Int(local) - @part.first_local)
}

// Returns the cell of the value that has this many below it on the stack.
pub fn Window.stack_cell(self, depth: Size) -> Cell { Cell(@mark() + 1 + depth) }

pub type Frame {
  pub readonly variable_count: Size,
  pub readonly array_count: Size,
  // The size of the deepest stack.
  pub readonly stack_size: Size,
  // What the cells after the variables hold when a run starts, apart from the sizes.
  rest: List<Int>,
}

// Also returns each part's window.
pub fn lay_out(listing: Listing) -> (Frame, List<Window>) {
  var windows = List<Window>()
  var stack_size = 0
  var next = Cell(listing.variable_count + listing.array_count)
  for index, part in listing.outline.parts {
    deepest = listing.depth_of(index, listing.heights)
    window = Window { start: next, part }
    windows.push(window)

    // A call with no arguments names the cell above its stack.
    next = window.stack_cell(deepest + 1)
    stack_size = max(stack_size, deepest)
  }

  rest = List.filled(next - listing.variable_count, 0)
  (
    Frame {
      variable_count: listing.variable_count,
      array_count: listing.array_count,
      stack_size,
      rest,
    },
    windows,
  )
}

pub fn Frame.cell_count(self) -> Size { @variable_count + @rest.size }

pub fn variable_cell(variable: Variable) -> Cell { Cell(variable) }

// A run can't change an array's size, so it reads that from a cell, as it would a constant.
pub fn Frame.size_cell(self, array: Array) -> Cell { Cell(@variable_count + Int(array)) }

// What a cell after the variables holds when a run starts, unless it's an array's size.
pub spec fn Frame.start_value(self, cell: Int) -> Int? { @rest.get(cell - @variable_count) }

pub fn Frame.add_constant(edit self, value: Int) { @rest.push(value) }

// Makes the variables into a whole frame, by adding the other cells after them.
pub inline fn Frame.set_up(self, edit variables: List<Int>, arrays: [List<Int>]) {
  variables.extend(@rest)
  for index, items in arrays { variables[@variable_count + index] = items.size }
}
