// A probability that's never rounded to zero.
//
// A sequence of a few hundred steps can be less likely than the smallest F64, and would then look
// impossible. Logarithms would avoid that too, but they're slower to add and lose more digits.

import printf

const bits_per_scale = 256
const scale_up = F64(2).powi(bits_per_scale)
const scale_down = 1.0 / scale_up
const scale_of_zero = -1
const last_scale_of_floats = 1074 / bits_per_scale  // The smallest F64 is 2^-1074.

// The value is fraction * scale_down^scale, where scale_down < fraction <= 1. Zero has a scale of
// its own, so whether something is possible never depends on a float.
pub type Probability { fraction: F64, scale: Int } where scale >= scale_of_zero

pub Probability is Equal

internal fn Probability.zero() -> Probability {
  Probability { fraction: 0.0, scale: scale_of_zero }
}

internal fn Probability.one() -> Probability { Probability { fraction: 1.0, scale: 0 } }

internal fn Probability.of(count: Int, total: Int) -> Probability {
  if count == 0 { Probability.zero() } else { normalized(F64(count) / F64(total), 0) }
}

// Returns true only for what's impossible, and not for what's merely very unlikely.
pub fn Probability.is_zero(self) -> Bool { @scale == scale_of_zero }

// Returns the nearest F64, which is 0 below about 1e-323. To compare those, use `ln`.
pub fn Probability.to_float(self) -> F64 {
  if @scale > last_scale_of_floats { return 0.0 }
  if @scale <= 0 { @fraction } else { @fraction.ldexp(-bits_per_scale * @scale) }
}

// Returns the natural logarithm, which is minus infinity for zero.
pub fn Probability.ln(self) -> F64 { @fraction.ln() + F64(@scale) * scale_down.ln() }

// It's shown to six digits, as in 0.25 or 3.16228e-500.
pub Probability is Shown {
  fn text(self) -> Text {
    if @scale <= 0 { return six_digits(@fraction) }

    log10 = @ln() / F64(10).ln()
    exponent = log10.floor()
    digits = six_digits(F64(10).pow(log10 - exponent))
    if digits == "10" { "1e{exponent + 1.0}" } else { "{digits}e{exponent}" }
  }
}

// This is `==` in a form that shows a proof that either can stand in for the other.
internal fn Probability.is_same_as(self, other: Probability) -> Bool {
  claim result == identical(self, other)

  @scale == other.scale and @fraction.bits() == other.fraction.bits()
}

internal fn Probability.times(self, other: Probability) -> Probability {
  if @is_zero() or other.is_zero() { return Probability.zero() }
  normalized(@fraction * other.fraction, add_scales(@scale, other.scale))
}

// Adds the probabilities of two events that can't both happen.
internal fn Probability.plus(self, other: Probability) -> Probability {
  if @is_zero() { return other }
  if other.is_zero() { return self }

  (larger, smaller) = if @scale <= other.scale { (self, other) } else { (other, self) }
  match smaller.scale - larger.scale {
    0 => normalized(larger.fraction + smaller.fraction, larger.scale)
    1 => normalized(larger.fraction + smaller.fraction * scale_down, larger.scale)
    else => larger  // The smaller one is far below this one's last digit.
  }
}

// Returns this event's probability once a wider event, which includes it, is known to happen.
internal fn Probability.given(self, wider: Probability) -> Probability {
  require not wider.is_zero()

  if @is_zero() { return self }
  normalized(@fraction / wider.fraction, @scale - wider.scale)
}

// Brings a fraction that's at most one scale out of its range back into it.
fn normalized(fraction: F64, scale: Int) -> Probability {
  // Rounding can take a sum or a quotient just past 1.
  if scale < 0 or (scale == 0 and fraction > 1.0) { return Probability.one() }

  if fraction > 1.0 {
    Probability { fraction: fraction * scale_down, scale: scale - 1 }
  } else if fraction <= scale_down {
    Probability { fraction: fraction * scale_up, scale: add_scales(scale, 1) }
  } else {
    Probability { fraction, scale }
  }
}

// An overflow here is the only panic that the claims allow. It would take some 2^56 steps.
fn add_scales(a: Int, b: Int) -> Int { a + b }

fn six_digits(number: F64) -> Text { printf.format_double(number, 'g', 6) }

// The claims use these names for the operations above, with their rounding. A definition needs a
// value for every input, so each is zero where a scale would overflow and the code would panic.

internal spec fn product_of(a: Probability, b: Probability) -> Probability {
  if a.times(b) returns _ { a.times(b) } else { Probability.zero() }
}

internal spec fn sum_of(a: Probability, b: Probability) -> Probability {
  if a.plus(b) returns _ { a.plus(b) } else { Probability.zero() }
}

pub spec fn quotient_of(part: Probability, whole: Probability) -> Probability {
  if not whole.is_zero() and part.given(whole) returns _ {
    part.given(whole)
  } else {
    Probability.zero()
  }
}
