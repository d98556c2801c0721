// Divides by a constant with a multiplication, which is quicker. The method is from Granlund and
// Montgomery's "Division by Invariant Integers using Multiplication", figure 5.2.

pub type Shift = u8 where it < 64

// With 2^64 added, it's just above 2^(64 + shift) / divisor.
pub spec fn is_reciprocal(reciprocal: Int, shift: Shift, divisor: Int) -> Bool {
  scale = (1 << 64) * (1 << shift)
  1 << shift < divisor <= 2 * (1 << shift)
    and scale < (reciprocal + (1 << 64)) * divisor <= scale + divisor
}

// Returns the low 64 bits of 2^(64 + shift) / divisor, rounded up, and the shift.
pub fn reciprocal_of(divisor: Int) -> (Int, Shift) {
  require divisor >= 2
  claim never panics
  claim is_reciprocal(result.0, result.1, divisor)

  shift = (divisor - 1).bit_width() - 1
  proof shift_of_sum(64, shift)
  proof fills_64_bits(1 << shift, divisor)
  (Int.wrap((i128(1) << (64 + shift)) / divisor + 1), Shift(shift))
}

// The reciprocal's top bit is set, so as an Int it's 2^64 too low. Adding the dividend makes up for
// that. The shift rounds down, so a negative quotient is then 1 too low.
pub inline fn quotient(dividend: Int, reciprocal: Int, shift: Shift) -> Int {
  high = Int.wrap((i128(dividend) * reciprocal) >> 64)
  ((high + dividend) >> shift) - (dividend >> 63)
}

pub proof fn quotient_is_exact(dividend: Int, reciprocal: Int, shift: Shift, divisor: Int) {
  require is_reciprocal(reciprocal, shift, divisor)
  claim quotient(dividend, reciprocal, shift) returns _
  claim quotient(dividend, reciprocal, shift) == dividend / divisor

  power = 1 << shift
  whole = reciprocal + (1 << 64)
  floor = dividend / divisor - Int(dividend < 0)
  product_is_near(dividend, whole, power, divisor)
  high = (dividend * reciprocal) >> 64
  prove floor * power <= high + dividend < (floor + 1) * power
}

proof fn fills_64_bits(power: Int, divisor: Int) {
  require 0 < power < divisor <= 2 * power, divisor < 1 << 63

  spec scale = (1 << 64) * power
  claim 1 << 63 <= scale / divisor + 1 < 1 << 64
  claim scale < (scale / divisor + 1) * divisor <= scale + divisor
}

// The reciprocal's error, times a 64-bit dividend, is too small to reach the next quotient.
proof fn product_is_near(dividend: Int, whole: Int, power: Int, divisor: Int) {
  spec scale = (1 << 64) * power
  spec floor = dividend / divisor - Int(dividend < 0)

  require 0 < power < divisor <= 2 * power, scale < whole * divisor <= scale + divisor
  require -(1 << 63) <= dividend < 1 << 63

  claim floor * scale <= dividend * whole < (floor + 1) * scale

  error = whole * divisor - scale
  prove if dividend < 0 { -scale <= dividend * error < 0 } else { 0 <= dividend * error < scale }

  // So with the remainder, it adds less than one to the quotient.
  prove 0 <= (dividend - floor * divisor) * scale + dividend * error < divisor * scale
}
