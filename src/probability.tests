fn power(base: Probability, exponent: Int) -> Probability {
  var product = Probability.one()
  for _ in 0..exponent { product = product.times(base) }
  product
}

fn halved(times: Int) -> Probability { power(Probability.of(1, 2), times) }

test "a product that's too small for a float is still possible, and keeps its digits" {
  tiny = power(Probability.of(1, 10), 5000)
  expect not tiny.is_zero() and tiny.to_float() == 0.0
  expect tiny.ln().is_near(-5000.0 * F64(10).ln(), 1e-9)
  expect "{tiny}" == "1e-5000"
  expect "{tiny.times(Probability.of(1, 3))}" == "3.33333e-5001"
}

test "sums and quotients are exact on both sides of each change of scale" {
  n = each(0, 1, 253, 254, 255, 256, 257, 510, 511, 512, 513, 1000)
  gap = each(1, 2, 3, 40)
  expect halved(n).to_float() == F64(1).ldexp(-n)
  expect halved(n + 1).plus(halved(n + 1)) == halved(n)
  expect halved(n + gap).given(halved(n)) == halved(gap)

  sum = halved(n + 1).plus(halved(n + 1 + gap))
  expect sum == halved(n + 1 + gap).plus(halved(n + 1))
  expect sum.given(halved(n)).to_float() == 0.5 + F64(0.5).ldexp(-gap)
}

test "even the smallest floats are converted exactly" {
  n = each(1023, 1024, 1074, 1075, 1279, 1280)
  expect halved(n).to_float() == F64(1).ldexp(-n)
}

test "a term that's far smaller leaves a sum as it was" {
  expect halved(3).plus(halved(each(100, 300, 600, 5000))) == halved(3)
}

test "zero stays zero" {
  zero = Probability.of(0, 7)
  half = halved(1)
  expect zero.is_zero() and zero.to_float() == 0.0 and zero.ln() == -F64.infinity()
  expect zero.times(half) == zero and half.times(zero) == zero and zero.given(half) == zero
  expect zero.plus(half) == half and half.plus(zero) == half
  expect "{zero} {half}" == "0 0.5"
}

test "rounding never takes a probability past 1" {
  var sum = Probability.zero()
  for _ in 0..9 { sum = sum.plus(Probability.of(1, 9)) }  // As floats, these add up to more than 1.
  expect sum == Probability.one()
}

test "a probability is shown to six digits, however small it is" {
  (count, total, digits) = each((1, 1, "1"), (1, 4, "2.5"), (2, 3, "6.66667"), (1, 7, "1.42857"))
  exponent = each(5, 76, 77, 78, 154, 155, 500)
  tiny = power(Probability.of(1, 10), exponent).times(Probability.of(count, total))
  expect "{tiny}" == "{digits}e-{(exponent + Int(count < total)).zero_pad(2)}"
}

test "digits that round up to a power of ten carry into the exponent" {
  exponent = each(10, 76, 77, 78, 500)
  tiny = power(Probability.of(1, 10), exponent)
  expect "{tiny.times(Probability.of(99_999_999, 100_000_000))}" == "1e-{exponent}"
  expect "{tiny.times(Probability.of(999_999, 1_000_000))}" == "9.99999e-{exponent + 1}"
}

// Returns number / 2^halvings, or 1 if that's less, without any of the module's arithmetic.
fn exactly(number: F64, halvings: Int) -> Probability {
  if number > 1.0 { return exactly(number / 2.0, halvings - 1) }
  if number <= 0.5 { return exactly(number * 2.0, halvings + 1) }
  if halvings < 0 { return Probability { fraction: 1.0, scale: 0 } }
  Probability { fraction: number.ldexp(-(halvings % 256)), scale: halvings / 256 }
}

// Returns a float that's more than 0.5 and at most 1.
fn upper_half(bits: u64) -> F64 { 1.0 - F64(bits % (1 << 52)).ldexp(-53) }

// The claims about weights rest on these operations, which the prover can't follow through floats.
test "arithmetic rounds just as a float's would if its exponent had no limit" (
  a_bits: u64,
  b_bits: u64,
  nudge: u8,
) {
  a = upper_half(a_bits)
  b = upper_half(b_bits)
  for halvings in [0, 1, 254, 255, 256, 511, 512, 100_000, Int(nudge)] {
    for gap in [0, 1, 2, 52, 53, 54, 255, 256, 257, 511, 512, 513, 2000, Int(nudge)] {
      large = exactly(a, halvings)
      small = exactly(b, halvings + gap)
      expect large.times(small) == exactly(a * b, 2 * halvings + gap)
      expect large.plus(small) == exactly(a + b.ldexp(-gap), halvings)
      expect small.plus(large) == large.plus(small)
      expect small.given(large) == exactly(b / a, gap)
      expect small.to_float() == b.ldexp(-halvings - gap)
      expect small.ln().is_near(b.ln() - F64(halvings + gap) * F64(2).ln(), 1e-10)
    }
  }
}

test "a count's probability is its part of the total, however large that is" (
  count: Size,
  rest: Size,
) {
  if count == 0 { return }
  expect Probability.of(count, count + rest) == exactly(F64(count) / F64(count + rest), 0)
}
