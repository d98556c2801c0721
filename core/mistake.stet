// Why a script is refused.

pub table Mistake     | message: Str {
  unknown_variable    | "the variable is from another builder"
  unknown_array       | "the array is from another builder"
  unknown_label       | "the label is from another builder"
  unknown_local       | "the local is from another builder"
  unknown_routine     | "the routine is from another builder"
  label_not_placed    | "the label was never placed"
  label_placed_twice  | "the label was already placed"
  routine_not_begun   | "the routine was never begun"
  routine_begun_twice | "the routine was already begun"
  wrong_part          | "the label, the local or the leave belongs in another part"
  stack_underflow     | "the stack has too few values"
  uneven_stack        | "two paths arrive with different numbers of values on the stack"
  wrong_results       | "the routine leaves the wrong number of values"
  stack_too_deep      | "the parts' stacks add up to more than 10,000,000 values"
  negative_count      | "the routine takes or gives a negative number of values"
}

// `at` is the position of the instruction, counting from 0.
pub data BuildError { at: Size, mistake: Mistake }

pub BuildError is Shown {
  fn text(self) -> Text { "instruction {@at}: {@mistake.message}" }
}
