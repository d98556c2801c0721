// What an instruction should work out, and what each single step does, in exact arithmetic. Only
// claims use these: those in translation.stet say which step an instruction gets, and those in
// machine.stet say what that step's code does.

import ./division { is_reciprocal }
import ./instruction { Instruction }
import ./machine { Reason }
import ./opcode { Opcode }
import ./step { Step }

pub spec type Answer = value(Int) | fault(Reason) | meaningless

// An operator's answer, as the README gives it.
pub spec fn exact(a: Int, operator: Instruction, b: Int) -> Answer {
  if operator is :divide | :remainder and b == 0 { return :fault(:division_by_zero) }
  if operator is :shift_left | :shift_right and not 0 <= b <= 63 {
    return :fault(:shift_out_of_range)
  }

  match operator {
    :add => if_it_fits(a + b)
    :subtract => if_it_fits(a - b)
    :multiply => if_it_fits(a * b)
    :divide => if_it_fits(a / b)
    :remainder => :value(a % b)
    :bit_and => :value(a & b)
    :bit_or => :value(a | b)
    :bit_xor => :value(a ^ b)
    :shift_left => :value(Int.wrap(a << b))
    :shift_right => :value(a >> b)
    :equal => :value(Int(a == b))
    :not_equal => :value(Int(a != b))
    :less => :value(Int(a < b))
    :less_or_equal => :value(Int(a <= b))
    :greater => :value(Int(a > b))
    :greater_or_equal => :value(Int(a >= b))
    else => :meaningless
  }
}

spec fn if_it_fits(value: Int) -> Answer {
  if -(1 << 63) <= value < 1 << 63 { :value(value) } else { :fault(:overflow) }
}

// The answer of a step that does this single opcode. A fused step's own opcode may be another.
pub spec fn answer(single: Opcode, step: Step, x: Int, y: Int) -> Answer {
  if single is :divk | :remk and not is_reciprocal(step.reciprocal(), step.shift(), y) {
    return :meaningless
  }

  match single {
    :add => exact(x, :add, y)
    :sub => exact(x, :subtract, y)
    :rsub => exact(y, :subtract, x)
    :mul => exact(x, :multiply, y)
    :div | :divk => exact(x, :divide, y)
    :rem | :remk => exact(x, :remainder, y)
    :band => exact(x, :bit_and, y)
    :bor => exact(x, :bit_or, y)
    :bxor => exact(x, :bit_xor, y)
    :shl => exact(x, :shift_left, y)
    :shr => exact(x, :shift_right, y)
    :cmp | :cmpk => :value(Int(passes(single, step, x, y)))
    else => :meaningless
  }
}

// Whether a step's test passes, so that it gives 1 or jumps.
pub spec fn passes(single: Opcode, step: Step, x: Int, y: Int) -> Bool {
  match single {
    :cmp => step.has_in_range(if x < y { -1 } else { Int(x > y) })
    :cmpk | :jk => step.has_in_range(x)
    :jeq => x == y
    :jne => x != y
    :jlt => x < y
    :jle => x <= y
    :jgt => x > y
    :jge => x >= y
    else => false
  }
}

// The operands that a fault at this step names, unless it's a call.
pub spec fn reported(step: Step, x: Int, y: Int) -> [Int] {
  if step.is_given(:x) { return [x] }
  if step.is_given(:x_y) { return [x, y] }
  if step.is_given(:y_x) { return [y, x] }
  if step.is_given(:x_negated_y) { return [x, Int.wrap(-y)] }
  if step.is_given(:one) { return [1] }
  if step.is_given(:zero) { [0] } else { [] }
}

// The same, for a step whose operands are in these cells.
pub spec fn reported_from(step: Step, cells: [Int]) -> [Int] {
  reported(step, value_in(cells, step.x), value_in(cells, step.y))
}

pub spec fn value_in(cells: [Int], cell: Int) -> Int { cells.get(cell) else 0 }
