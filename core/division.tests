fn expect_exact(dividend: Int, divisor: Int) {
  (reciprocal, shift) = reciprocal_of(divisor)
  expect quotient(dividend, reciprocal, shift) == dividend / divisor
}

type Divisor = Int where it >= 2

test "a reciprocal gives the exact quotient" (dividend: Int, divisor: Divisor) {
  expect_exact(dividend, divisor)
}

// The error is largest beside the last multiple of the divisor.
test "that holds near each power of two, for the dividends that are hardest" {
  largest = Int.max_value()
  for bits in 2..=63 {
    for offset in [-2, -1, 0, 1, 12_345] {
      divisor = Int.of((i128(1) << bits) + offset) else continue
      last_multiple = largest - largest % divisor
      for dividend in [0, 1, divisor - 1, divisor, last_multiple - 1, last_multiple, largest] {
        for signed in [dividend, -dividend, -dividend - 1] { expect_exact(signed, divisor) }
      }
    }
  }
}
