// A probability that can't underflow.
//
// The chance of one alignment is a product with a factor for each symbol, and a few dozen unlikely
// edits take it below the smallest F64. Logarithms would cure that too, but then each sum in the
// inner loops would need an `exp` and a `log`.

// The prover follows floats only up to 1e60, which is just over 2^199.
const bits_per_scale = 192
const scale_up = F64(2).powi(bits_per_scale)
const scale_down = 1.0 / scale_up

// Stands for fraction * scale_down^scale. The fraction is either 0, or above scale_down and at most
// 1, so of two weights that aren't zero, the one with the larger scale is the smaller.
pub type Weight { fraction: F64, scale: Int }
  claim @fraction == 0.0 or scale_down < @fraction <= 1.0

pub spec fn Weight.is_possible(self) -> Bool { @fraction > 0.0 }

pub const zero = Weight { fraction: 0.0, scale: 0 }
pub const one = Weight { fraction: 1.0, scale: 0 }

pub fn Weight.times(self, chance: F64) -> Weight {
  proved require 0.0 <= chance <= 1.0
  claim result.is_possible() == (@is_possible() and chance > 0.0)

  product = @fraction * chance
  if product > scale_down { return Weight { fraction: product, scale: @scale } }
  if @fraction == 0.0 or chance == 0.0 { return zero }

  // The product may have underflowed, so it's made again from numbers that are scaled up.
  var factor = chance, scale = @scale
  while factor <= scale_down {
    invariant 0.0 < factor <= 1.0

    factor *= scale_up
    scale += 1
  }

  carried(@fraction * scale_up * factor, scale + 1)
}

pub fn Weight.squared(self) -> Weight { Weight { ..self, scale: 2 * @scale }.times(@fraction) }

pub fn Weight.plus(self, other: Weight) -> Weight {
  claim result.is_possible() == (@is_possible() or other.is_possible())

  (large, small) = if @is_below(other) { (other, self) } else { (self, other) }
  fraction = match small.scale - large.scale {
    0 => large.fraction + small.fraction
    1 => large.fraction + small.fraction * scale_down
    else => large.fraction
  }

  carried(fraction, large.scale)
}

// Makes a weight from a fraction that may be above 1.
fn carried(fraction: F64, scale: Int) -> Weight {
  proved require fraction == 0.0 or scale_down < fraction <= scale_up
  claim result.is_possible() == (fraction > 0.0)

  if fraction > 1.0 {
    return Weight { fraction: fraction * scale_down, scale: scale - 1 }
  }

  Weight { fraction, scale }
}

pub fn Weight.larger(self, other: Weight) -> Weight {
  claim result.is_possible() == (@is_possible() or other.is_possible())

  if @is_below(other) { other } else { self }
}

pub fn Weight.is_below(self, other: Weight) -> Bool {
  claim if not (@is_possible() and other.is_possible()) { result == other.is_possible() }

  if @scale == other.scale or @fraction == 0.0 or other.fraction == 0.0 {
    return @fraction < other.fraction
  }

  @scale > other.scale
}

// Returns minus the logarithm in base 2, so that each halving costs one bit.
pub fn Weight.cost(self) -> F64 { F64(@scale * bits_per_scale) - @fraction.log2() }

// The whole can't be zero.
pub fn Weight.divided_by(self, whole: Weight) -> F64 {
  fraction = @fraction / whole.fraction
  if @scale == whole.scale {
    fraction
  } else {
    fraction.ldexp((whole.scale - @scale) * bits_per_scale)
  }
}
