// Divides by a constant with a multiplication, which is quicker. The method is from Granlund and
// Montgomery's "Division by Invariant Integers using Multiplication", figure 5.2.

pub type Shift = u8 where it < 64

// Returns the low 64 bits of 2^(64 + shift) / divisor, rounded up, and the shift.
pub fn reciprocal_of(divisor: Int) -> (Int, Shift) {
  require divisor >= 2

  shift = (divisor - 1).bit_width() - 1
  (Int.wrap((i128(1) << (64 + shift)) / divisor + 1), Shift(shift))
}

// The reciprocal's top bit is set, so as an Int it's 2^64 too low. Adding the dividend makes up for
// that. The shift rounds down, so a negative quotient is then 1 too low.
pub inline fn quotient(dividend: Int, reciprocal: Int, shift: Shift) -> Int {
  high = Int.wrap((i128(dividend) * reciprocal) >> 64)
  ((high + dividend) >> shift) - (dividend >> 63)
}
