// What the vector code shares. A row of sixteen numbers is one AVX-512 register, or two of AVX2's.

pub const lanes = 16

pub type Floats = [F32; lanes]
pub type Words = [u32; lanes]

// Calls `f` for each place in so many rows, in a way that becomes vector code with no remainder.
pub inline fn each_lane(rows: Size, f: fn(Int)) {
  for row in 0..rows {
    for k in 0..lanes { f(row * lanes + k) }
  }
}

// For numbers that can't be NaN, these take one instruction where `min` and `max` take three.
pub inline fn lesser(a: F32, b: F32) -> F32 {
  if a < b { a } else { b }
}

pub inline fn greater(a: F32, b: F32) -> F32 {
  if a > b { a } else { b }
}

// This is `a + b`, done by a multiplier. Some processors add and multiply in separate units, and
// most of the loops here would otherwise leave the multipliers idle.
pub inline fn fused_sum(a: F32, b: F32) -> F32 { a.mul_add(1.0, b) }

pub inline fn fused_difference(a: F32, b: F32) -> F32 { b.mul_add(-1.0, a) }
