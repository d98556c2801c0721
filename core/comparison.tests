import ./step { Step }

const numbers = [
  Int.min_value(),
  Int.min_value() + 1,
  -1,
  0,
  1,
  Int.max_value() - 1,
  Int.max_value(),
]

table holds(left: Int, comparison: Comparison, right: Int) -> Bool {
  _ | :equal            | _ => left == right
  _ | :not_equal        | _ => left != right
  _ | :less             | _ => left < right
  _ | :less_or_equal    | _ => left <= right
  _ | :greater          | _ => left > right
  _ | :greater_or_equal | _ => left >= right
}

test "a comparison's range has just the numbers that pass it" {
  (left, comparison, right) = (each(numbers), each(Comparison.all), each(numbers))
  is_in_range = comparison.range(right) is some((first, span))
    and Step { opcode: :jk }.with_range(first, span).admits(left)
  expect is_in_range == holds(left, comparison, right)
}
