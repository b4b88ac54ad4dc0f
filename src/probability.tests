fn power(base: Probability, exponent: Int) -> Probability {
  var product = Probability.one()
  for _ in 0..exponent { product = product.times(base) }
  product
}

fn halved(times: Int) -> Probability { power(Probability.of(1, 2), times) }

test "a product that's too small for a float is still possible, and keeps its digits" {
  tiny = power(Probability.of(1, 10), 5000)
  expect not tiny.is_zero() and tiny.to_float() == 0.0
  expect tiny.ln().is_near(-5000.0 * F64(10).ln(), 1e-9)
  expect "{tiny}" == "1e-5000"
  expect "{tiny.times(Probability.of(1, 3))}" == "3.33333e-5001"
}

test "sums and quotients are exact on both sides of each change of scale" {
  n = each(0, 1, 253, 254, 255, 256, 257, 510, 511, 512, 513, 1000)
  gap = each(1, 2, 3, 40)
  expect halved(n).to_float() == F64(1).ldexp(-n)
  expect halved(n + 1).plus(halved(n + 1)) == halved(n)
  expect halved(n + gap).given(halved(n)) == halved(gap)

  sum = halved(n + 1).plus(halved(n + 1 + gap))
  expect sum == halved(n + 1 + gap).plus(halved(n + 1))
  expect sum.given(halved(n)).to_float() == 0.5 + F64(0.5).ldexp(-gap)
}

test "a term that's far smaller leaves a sum as it was" {
  expect halved(3).plus(halved(each(100, 300, 600, 5000))) == halved(3)
}

test "zero stays zero" {
  zero = Probability.of(0, 7)
  half = halved(1)
  expect zero.is_zero() and zero.to_float() == 0.0 and zero.ln() == -F64.infinity()
  expect zero.times(half) == zero and half.times(zero) == zero and zero.given(half) == zero
  expect zero.plus(half) == half and half.plus(zero) == half
  expect "{zero} {half}" == "0 0.5"
}

test "rounding never takes a probability past 1" {
  var sum = Probability.zero()
  for _ in 0..9 { sum = sum.plus(Probability.of(1, 9)) }  // As floats, these add up to more than 1.
  expect sum == Probability.one()
}

test "a probability is shown to six digits, however small it is" {
  (count, total, digits) = each((1, 1, "1"), (1, 4, "2.5"), (2, 3, "6.66667"), (1, 7, "1.42857"))
  exponent = each(5, 76, 77, 78, 154, 155, 500)
  tiny = power(Probability.of(1, 10), exponent).times(Probability.of(count, total))
  expect "{tiny}" == "{digits}e-{(exponent + Int(count < total)).zero_pad(2)}"
}

test "digits that round up to a power of ten carry into the exponent" {
  exponent = each(10, 76, 77, 78, 500)
  tiny = power(Probability.of(1, 10), exponent)
  expect "{tiny.times(Probability.of(99_999_999, 100_000_000))}" == "1e-{exponent}"
  expect "{tiny.times(Probability.of(999_999, 1_000_000))}" == "9.99999e-{exponent + 1}"
}
