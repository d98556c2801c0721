// The six comparisons, and the steps that make them.

import ./instruction { Instruction }
import ./opcode { Opcode }

// Each has its own opcode, so that a jump needs no second dispatch to choose it.
pub table Comparison | jump: Opcode {
  equal              | :jeq
  not_equal          | :jne
  less               | :jlt
  less_or_equal      | :jle
  greater            | :jgt
  greater_or_equal   | :jge
}

pub table comparison_of(instruction: Instruction) -> Comparison? {
  :equal            => :equal
  :not_equal        => :not_equal
  :less             => :less
  :less_or_equal    => :less_or_equal
  :greater          => :greater
  :greater_or_equal => :greater_or_equal
  else              => none
}

pub table Comparison.negated(self) -> Comparison {
  :equal            => :not_equal
  :not_equal        => :equal
  :less             => :greater_or_equal
  :less_or_equal    => :greater
  :greater          => :less_or_equal
  :greater_or_equal => :less
}

// The same comparison, with its operands exchanged.
pub table Comparison.mirrored(self) -> Comparison {
  :equal            => :equal
  :not_equal        => :not_equal
  :less             => :greater
  :less_or_equal    => :greater_or_equal
  :greater          => :less
  :greater_or_equal => :less_or_equal
}

// Returns the first of the numbers that compare so with this one, and how many more there are. The
// range for not_equal wraps around. It's none if there are no such numbers.
pub fn Comparison.range(self, right: Int) -> (Int, u64)? {
  (smallest, largest) = (Int.min_value(), Int.max_value())
  (first, last) = match self {
    :equal => (right, right)
    :not_equal => (right +% 1, right -% 1)
    :less => (smallest, try right.checked_sub(1))
    :less_or_equal => (smallest, right)
    :greater => (try right.checked_add(1), largest)
    :greater_or_equal => (right, largest)
  }

  (first, u64.wrap(last -% first))
}
