// The six comparisons, and the steps that make them.

import ./instruction { Instruction }
import ./meaning { exact }
import ./opcode { Opcode }
import ./step { is_in_range }

// Each has its own opcode, so that a jump needs no second dispatch to choose it.
pub table Comparison | jump: Opcode {
  equal              | :jeq
  not_equal          | :jne
  less               | :jlt
  less_or_equal      | :jle
  greater            | :jgt
  greater_or_equal   | :jge
}

pub spec fn Comparison.holds(self, left: Int, right: Int) -> Bool {
  match self {
    :equal => left == right
    :not_equal => left != right
    :less => left < right
    :less_or_equal => left <= right
    :greater => left > right
    :greater_or_equal => left >= right
  }
}

pub table comparison_of(instruction: Instruction) -> Comparison? {
  :equal            => :equal
  :not_equal        => :not_equal
  :less             => :less
  :less_or_equal    => :less_or_equal
  :greater          => :greater
  :greater_or_equal => :greater_or_equal
  else              => none
}

pub proof fn comparison_is_as_written(instruction: Instruction, left: Int, right: Int) {
  claim if comparison_of(instruction) is some(comparison) {
    exact(left, instruction, right) == :value(Int(comparison.holds(left, right)))
  }
}

pub table Comparison.negated(self) -> Comparison {
  :equal            => :not_equal
  :not_equal        => :equal
  :less             => :greater_or_equal
  :less_or_equal    => :greater
  :greater          => :less_or_equal
  :greater_or_equal => :less
}

// The same comparison, with its operands exchanged.
pub table Comparison.mirrored(self) -> Comparison {
  :equal            => :equal
  :not_equal        => :not_equal
  :less             => :greater
  :less_or_equal    => :greater_or_equal
  :greater          => :less
  :greater_or_equal => :less_or_equal
}

pub proof fn negated_and_mirrored(comparison: Comparison, left: Int, right: Int) {
  claim comparison.negated().holds(left, right) == not comparison.holds(left, right)
  claim comparison.mirrored().holds(right, left) == comparison.holds(left, right)
}

// Returns the first of the numbers that compare so with this one, and how many more there are. The
// range for not_equal wraps around. It's none if there are no such numbers.
pub fn Comparison.range(self, right: Int) -> (Int, u64)? {
  claim every left: Int {
    @holds(left, right) == (result is some((first, span)) and is_in_range(left, first, span))
  }

  (smallest, largest) = (Int.min_value(), Int.max_value())
  (first, last) = match self {
    :equal => (right, right)
    :not_equal => (right +% 1, right -% 1)
    :less => (smallest, try right.checked_sub(1))
    :less_or_equal => (smallest, right)
    :greater => (try right.checked_add(1), largest)
    :greater_or_equal => (right, largest)
  }

  (first, u64.wrap(last -% first))
}
