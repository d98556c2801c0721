// The dispatch loop.
//
// The stack's height at each instruction is known before a run, so the loop keeps no stack pointer.
// Variables, constants and places on the stack are all cells of one frame, and each op names the
// cells that it reads and writes.

pub table Reason     | message: Str {
  overflow           | "the result doesn't fit in 64 bits"
  division_by_zero   | "division by zero"
  shift_out_of_range | "a shift has to be from 0 to 63"
  index_out_of_range | "the index is outside the array"
  too_many_jumps     | "the run has used up its max_jumps"
}

// `at` is the position of the original instruction that failed, counting from 0.
pub data Fault { at: Size, reason: Reason }

pub Fault is Shown {
  fn text(self) -> Text { "instruction {@at}: {@reason.message}" }
}

pub type Cell = u32

pub type Opcode =
  | move
  | swap
  | skip
  | add
  | subtract
  | multiply
  | divide
  | remainder
  | bit_and
  | bit_or
  | bit_xor
  | shift_left
  | shift_right
  | equal
  | not_equal
  | less
  | less_or_equal
  | greater
  | greater_or_equal
  | get
  | set
  | jump
  | branch_equal
  | branch_not_equal
  | halt
  // Only a fusion has the rest.
  | multiply_add
  | get_at_sum
  | add_item
  | branch_less
  | branch_less_or_equal
  | branch_greater
  | branch_greater_or_equal
  // These jump on a comparison of an array's item with z.
  | item_equal
  | item_not_equal
  | item_less
  | item_less_or_equal
  | item_greater
  | item_greater_or_equal
  // These store x + y, and then jump, either always or on a comparison of z with w.
  | step_jump
  | step_equal
  | step_not_equal
  | step_less
  | step_less_or_equal
  | step_greater
  | step_greater_or_equal

// What one dispatch does. Each opcode uses only some of the fields.
pub data Op {
  opcode: Opcode,
  to: Cell = 0,
  x: Cell = 0,
  y: Cell = 0,
  z: Cell = 0,
  w: Cell = 0,
  array: u32 = 0,
  // The op that a jump lands on.
  target: u32 = 0,
  // The original instruction that a fault names. No op has more than two that can fail, and a
  // fault in the second, or in any jump, names last_at.
  at: u32,
  last_at: u32 = 0,
}

// This is tested once, as the code is made, so that the loop needn't test each cell and array.
pub data Code { ops: List<Op>, cell_count: Size, array_count: Size }
  where ops.all(
    op => op.to < cell_count
      and op.x < cell_count
      and op.y < cell_count
      and op.z < cell_count
      and op.w < cell_count
  ),
    ops.all(op => op.array < array_count or not op.opcode.uses_array())

fn Opcode.uses_array(self) -> Bool {
  self is :get | :set | :get_at_sum | :add_item
    or self is :item_equal | :item_not_equal | :item_less | :item_less_or_equal
    or self is :item_greater | :item_greater_or_equal
}

type Cursor { next: Size = 0, jumps_left: Size }

// Runs until a halt, and returns that halt's original position. It calls on_dispatch with the index
// of each op before it runs that op.
pub inline fn Code.execute(
  self,
  edit cells: [Int],
  edit arrays: [List<Int>],
  max_jumps: Size,
  on_dispatch: fn(Size),
) -> Size fails Fault {
  require cells.size == @cell_count, arrays.size == @array_count

  ops = @ops[..]
  var cursor = Cursor { jumps_left: max_jumps }
  loop {
    op = ops[cursor.next]
    on_dispatch(cursor.next)
    cursor.next += 1

    match op.opcode {
      :move => cells[op.to] = cells[op.x]
      :swap => cells.swap(op.x, op.y)
      :skip => {}
      :add => op.store_sum(edit cells)
      :subtract => cells[op.to] = subtract(cells[op.x], cells[op.y], op.at)
      :multiply => cells[op.to] = multiply(cells[op.x], cells[op.y], op.at)
      :divide => cells[op.to] = divide(cells[op.x], cells[op.y], op.at)
      :remainder => cells[op.to] = remainder(cells[op.x], cells[op.y], op.at)
      :bit_and => cells[op.to] = cells[op.x] & cells[op.y]
      :bit_or => cells[op.to] = cells[op.x] | cells[op.y]
      :bit_xor => cells[op.to] = cells[op.x] ^ cells[op.y]
      :shift_left => cells[op.to] = cells[op.x] <<% shift_count(cells[op.y], op.at)
      :shift_right => cells[op.to] = cells[op.x] >> shift_count(cells[op.y], op.at)
      :equal => cells[op.to] = Int(cells[op.x] == cells[op.y])
      :not_equal => cells[op.to] = Int(cells[op.x] != cells[op.y])
      :less => cells[op.to] = Int(cells[op.x] < cells[op.y])
      :less_or_equal => cells[op.to] = Int(cells[op.x] <= cells[op.y])
      :greater => cells[op.to] = Int(cells[op.x] > cells[op.y])
      :greater_or_equal => cells[op.to] = Int(cells[op.x] >= cells[op.y])
      :get => cells[op.to] = op.item(cells, arrays)
      :set => set(edit arrays[op.array], cells[op.x], cells[op.y], op.at)
      :jump => cursor.jump(op)
      :branch_equal => if cells[op.x] == cells[op.y] { cursor.jump(op) }
      :branch_not_equal => if cells[op.x] != cells[op.y] { cursor.jump(op) }
      :halt => return op.at
      :multiply_add => {
        product = multiply(cells[op.x], cells[op.y], op.at)
        cells[op.to] = add(product, cells[op.z], op.last_at)
      }
      :get_at_sum => {
        index = add(cells[op.x], cells[op.y], op.at)
        cells[op.to] = get(arrays[op.array], index, op.last_at)
      }
      :add_item => cells[op.to] = add(op.item(cells, arrays), cells[op.z], op.last_at)
      :branch_less => if cells[op.x] < cells[op.y] { cursor.jump(op) }
      :branch_less_or_equal => if cells[op.x] <= cells[op.y] { cursor.jump(op) }
      :branch_greater => if cells[op.x] > cells[op.y] { cursor.jump(op) }
      :branch_greater_or_equal => if cells[op.x] >= cells[op.y] { cursor.jump(op) }
      :item_equal => if op.item(cells, arrays) == cells[op.z] { cursor.jump(op) }
      :item_not_equal => if op.item(cells, arrays) != cells[op.z] { cursor.jump(op) }
      :item_less => if op.item(cells, arrays) < cells[op.z] { cursor.jump(op) }
      :item_less_or_equal => if op.item(cells, arrays) <= cells[op.z] { cursor.jump(op) }
      :item_greater => if op.item(cells, arrays) > cells[op.z] { cursor.jump(op) }
      :item_greater_or_equal => if op.item(cells, arrays) >= cells[op.z] { cursor.jump(op) }
      :step_jump => {
        op.store_sum(edit cells)
        cursor.jump(op)
      }
      :step_equal => {
        op.store_sum(edit cells)
        if cells[op.z] == cells[op.w] { cursor.jump(op) }
      }
      :step_not_equal => {
        op.store_sum(edit cells)
        if cells[op.z] != cells[op.w] { cursor.jump(op) }
      }
      :step_less => {
        op.store_sum(edit cells)
        if cells[op.z] < cells[op.w] { cursor.jump(op) }
      }
      :step_less_or_equal => {
        op.store_sum(edit cells)
        if cells[op.z] <= cells[op.w] { cursor.jump(op) }
      }
      :step_greater => {
        op.store_sum(edit cells)
        if cells[op.z] > cells[op.w] { cursor.jump(op) }
      }
      :step_greater_or_equal => {
        op.store_sum(edit cells)
        if cells[op.z] >= cells[op.w] { cursor.jump(op) }
      }
    }
  }
}

inline fn Op.store_sum(self, edit cells: [Int]) fails Fault {
  cells[@to] = add(cells[@x], cells[@y], @at)
}

inline fn Op.item(self, cells: [Int], arrays: [List<Int>]) -> Int fails Fault {
  get(arrays[@array], cells[@x], @at)
}

inline fn Cursor.jump(edit self, op: Op) fails Fault {
  if @jumps_left == 0 { fail Fault { at: op.last_at, reason: :too_many_jumps } }
  @jumps_left -= 1
  @next = op.target
}

inline fn add(a: Int, b: Int, at: u32) -> Int fails Fault {
  a.checked_add(b) else fail Fault { at, reason: :overflow }
}

inline fn subtract(a: Int, b: Int, at: u32) -> Int fails Fault {
  a.checked_sub(b) else fail Fault { at, reason: :overflow }
}

inline fn multiply(a: Int, b: Int, at: u32) -> Int fails Fault {
  a.checked_mul(b) else fail Fault { at, reason: :overflow }
}

inline fn divide(a: Int, b: Int, at: u32) -> Int fails Fault {
  if b == 0 { fail Fault { at, reason: :division_by_zero } }
  a.checked_div(b) else fail Fault { at, reason: :overflow }
}

inline fn remainder(a: Int, b: Int, at: u32) -> Int fails Fault {
  if b == 0 { fail Fault { at, reason: :division_by_zero } }

  // The smallest Int's quotient by -1 overflows, but its remainder is still 0.
  if b == -1 { 0 } else { a % b }
}

inline fn shift_count(count: Int, at: u32) -> Int fails Fault {
  if not 0 <= count < 64 { fail Fault { at, reason: :shift_out_of_range } }
  count
}

inline fn get(items: [Int], index: Int, at: u32) -> Int fails Fault {
  items.get(index) else fail Fault { at, reason: :index_out_of_range }
}

inline fn set(edit items: [Int], index: Int, value: Int, at: u32) fails Fault {
  if not 0 <= index < items.size { fail Fault { at, reason: :index_out_of_range } }
  items[index] = value
}
