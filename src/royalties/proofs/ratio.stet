// The algebra of ratios, from Euclid's algorithm up to sums.
part of ratio

spec fn gcd(a: Int, b: Int) -> Int {
  opaque

  require b > 0
  decreases b
  claim result > 0

  if a.floor_mod(b) == 0 { b } else { gcd(b, a.floor_mod(b)) }
}

// `a` and `b`, each divided by their greatest common divisor.
spec fn reduced(a: Int, b: Int) -> (Int, Int) {
  require b > 0
  decreases b
  claim result.0 * gcd(a, b) == a and result.1 * gcd(a, b) == b

  if a.floor_mod(b) == 0 { return (a.floor_div(b), 1) }
  rest = reduced(b, a.floor_mod(b))
  (a.floor_div(b) * rest.0 + rest.1, rest.0)
}

proof fn gcd_scales(a: Int, b: Int, factor: Int) {
  require b > 0, factor > 0
  decreases b
  claim gcd(a * factor, b * factor) == gcd(a, b) * factor

  prove (a * factor).floor_mod(b * factor) == a.floor_mod(b) * factor

  if a.floor_mod(b) != 0 { gcd_scales(b, a.floor_mod(b), factor) }
}

// `of` only divides out a common factor.
proof fn factors(top: Int, bottom: Int) {
  require bottom > 0
  claim top == of(top, bottom).top * gcd(top, bottom)
  claim bottom == of(top, bottom).bottom * gcd(top, bottom)
}

pub proof fn of_equals(top: Int, bottom: Int) {
  require bottom > 0
  claim of(top, bottom).equals(top, bottom)
}

pub proof fn has_one_form(a: Ratio, top: Int, bottom: Int) {
  require bottom > 0, a.equals(top, bottom)
  claim a == of(top, bottom)

  gcd_scales(a.top, a.bottom, bottom)
  gcd_scales(top, bottom, a.bottom)
  prove a.bottom == of(top, bottom).bottom
}

pub proof fn cross_multiplies(a: Int, b: Int, c: Int, d: Int) {
  require b > 0, d > 0, a * d == c * b
  claim of(a, b) == of(c, d)

  has_one_form(of(a, b), c, d)
}

// Arithmetic gives the same answers whether or not a / b and c / d are reduced first.
pub proof fn unreduced(a: Int, b: Int, c: Int, d: Int) {
  require b > 0, d > 0
  claim of(a, b).plus(of(c, d)) == of(a * d + c * b, b * d)
  claim of(a, b).minus(of(c, d)) == of(a * d - c * b, b * d)
  claim of(a, b).times(of(c, d)) == of(a * c, b * d)

  x = of(a, b)
  y = of(c, d)
  cross_multiplies(x.top * y.bottom + y.top * x.bottom, x.bottom * y.bottom, a * d + c * b, b * d)
  cross_multiplies(x.top * y.bottom - y.top * x.bottom, x.bottom * y.bottom, a * d - c * b, b * d)
  cross_multiplies(x.top * y.top, x.bottom * y.bottom, a * c, b * d)
}

pub proof fn identities(a: Ratio) {
  claim a.plus(zero()) == a and zero().plus(a) == a
  claim a.times(one()) == a
  claim a.times(zero()) == zero() and zero().times(a) == zero()

  has_one_form(a, a.top, a.bottom)
}

pub proof fn wholes_add(a: Int, b: Int) { claim whole(a).plus(whole(b)) == whole(a + b) }

pub proof fn parts_add(a: Int, b: Int, bottom: Int) {
  require bottom > 0
  claim of(a, bottom).plus(of(b, bottom)) == of(a + b, bottom)

  unreduced(a, bottom, b, bottom)
  cross_multiplies((a + b) * bottom, bottom * bottom, a + b, bottom)
}

pub proof fn plus_regroups(a: Ratio, b: Ratio, c: Ratio) {
  claim a.plus(b).plus(c) == a.plus(b.plus(c))

  has_one_form(a, a.top, a.bottom)
  has_one_form(c, c.top, c.bottom)
  unreduced(a.top * b.bottom + b.top * a.bottom, a.bottom * b.bottom, c.top, c.bottom)
  unreduced(a.top, a.bottom, b.top * c.bottom + c.top * b.bottom, b.bottom * c.bottom)
}

pub proof fn wholes_regroup(a: Ratio, b: Int, c: Int) {
  claim a.plus(whole(b)).plus(whole(c)) == a.plus(whole(b + c))

  plus_regroups(a, whole(b), whole(c))
  wholes_add(b, c)
}

pub proof fn plus_swaps(a: Ratio, b: Ratio, c: Ratio) {
  claim a.plus(b).plus(c) == a.plus(c).plus(b)

  plus_regroups(a, b, c)
  plus_regroups(a, c, b)
}

pub proof fn times_regroups(a: Ratio, b: Ratio, c: Ratio) {
  claim a.times(b).times(c) == a.times(b.times(c))

  has_one_form(a, a.top, a.bottom)
  has_one_form(c, c.top, c.bottom)
  unreduced(a.top * b.top, a.bottom * b.bottom, c.top, c.bottom)
  unreduced(a.top, a.bottom, b.top * c.top, b.bottom * c.bottom)
}

pub proof fn distributes(a: Ratio, b: Ratio, c: Ratio) {
  claim a.plus(b).times(c) == a.times(c).plus(b.times(c))

  top = a.top * b.bottom + b.top * a.bottom
  has_one_form(c, c.top, c.bottom)
  unreduced(top, a.bottom * b.bottom, c.top, c.bottom)
  unreduced(a.top * c.top, a.bottom * c.bottom, b.top * c.top, b.bottom * c.bottom)
  cross_multiplies(
    top * c.top,
    a.bottom * b.bottom * c.bottom,
    a.top * c.top * (b.bottom * c.bottom) + b.top * c.top * (a.bottom * c.bottom),
    a.bottom * c.bottom * (b.bottom * c.bottom),
  )
}

pub proof fn distributes_from_left(a: Ratio, b: Ratio, c: Ratio) {
  claim a.times(b.plus(c)) == a.times(b).plus(a.times(c))

  distributes(b, c, a)
}

// A share and what it leaves make one whole.
pub proof fn leaves_the_rest(share: Ratio) {
  claim share.plus(one().minus(share)) == one()
  claim if share.is_at_most(one()) { not one().minus(share).is_negative() }

  rest = share.bottom - share.top
  has_one_form(share, share.top, share.bottom)
  unreduced(share.top, share.bottom, rest, share.bottom)
  has_one_form(one(), share.top * share.bottom + rest * share.bottom, share.bottom * share.bottom)
}

pub proof fn rounding_of(top: Int, bottom: Int) {
  require bottom > 0
  claim of(top, bottom).floor() == top.floor_div(bottom)
  claim of(top, bottom).ceiling() == top.ceil_div(bottom)

  factors(top, bottom)
}

pub proof fn near_is_rounded(a: Ratio) {
  claim every n: Int { a.is_near(n) == (a.floor() <= n <= a.ceiling()) }
}

// Rounding one term down and the other up gives a rounding of their sum.
pub proof fn rounded_sum(a: Ratio, b: Ratio) {
  spec both = a.plus(b)
  claim both.floor() <= a.floor() + b.ceiling() <= both.ceiling()
  claim both.floor() <= a.ceiling() + b.floor() <= both.ceiling()
  claim a.floor() <= a.ceiling() and b.floor() <= b.ceiling()
  claim a.floor() + b.floor() <= both.floor() and both.ceiling() <= a.ceiling() + b.ceiling()

  bottom = a.bottom * b.bottom
  (x, y) = (a.top * b.bottom, b.top * a.bottom)
  has_one_form(a, x, bottom)
  has_one_form(b, y, bottom)
  rounding_of(x, bottom)
  rounding_of(y, bottom)
  rounding_of(x + y, bottom)
  quotients_add(x, y, bottom)
}

proof fn quotients_add(x: Int, y: Int, n: Int) {
  require n > 0

  spec (low, high) = ((x + y).floor_div(n), (x + y).ceil_div(n))
  claim low <= x.floor_div(n) + y.ceil_div(n) <= high
  claim low <= x.ceil_div(n) + y.floor_div(n) <= high
  claim x.floor_div(n) + y.floor_div(n) <= low and high <= x.ceil_div(n) + y.ceil_div(n)
}

pub proof fn minus_undoes(a: Ratio, b: Ratio) {
  claim a.plus(b.minus(a)) == b

  (top, bottom) = (b.top * a.bottom - a.top * b.bottom, b.bottom * a.bottom)
  has_one_form(a, a.top, a.bottom)
  unreduced(a.top, a.bottom, top, bottom)
  has_one_form(b, a.top * bottom + top * a.bottom, a.bottom * bottom)
}

pub proof fn whole_is_nearest(n: Int) { claim whole(n).nearest() == n }

// Rounding both ends of a step changes its length by less than 1.
pub proof fn rounded_step_is_near(start: Ratio, step: Ratio) {
  claim step.is_near(start.plus(step).nearest() - start.nearest())

  from = of(1, 2).plus(start)
  plus_regroups(of(1, 2), start, step)

  // The two floors differ by the step's floor or its ceiling.
  rounded_sum(from, step)

  // Either of those is near the step.
  near_is_rounded(step)
}

// Adding to one item adds the same to the sum.
pub proof fn sum_grows_at(before: [Ratio], after: [Ratio], at: Int, more: Ratio) {
  require 0 <= at < before.size, after == before.with_item_at(at, before[at].plus(more))
  claim sum(after) == sum(before).plus(more)

  end = before.size - 1
  if at < end {
    sum_grows_at(before[..end], after[..end], at, more)
    plus_swaps(sum(before[..end]), more, before[end])
  } else {
    plus_regroups(sum(before[..end]), before[end], more)
  }
}

pub proof fn zeros_add_nothing(ratios: [Ratio]) {
  require every each in ratios { each == zero() }
  claim sum(ratios) == zero()

  if ratios.size > 0 { zeros_add_nothing(ratios[..ratios.size - 1]) }
}

pub proof fn sum_without(ratios: [Ratio], at: Int) {
  require 0 <= at < ratios.size
  claim sum(ratios) == sum(ratios.swap_removed(at)).plus(ratios[at])

  end = ratios.size - 1
  if at == end { return }

  others = ratios[..end].with_item_at(at, zero())
  sum_grows_at(others, ratios[..end], at, ratios[at])
  sum_grows_at(others, ratios.swap_removed(at), at, ratios[end])
  plus_swaps(sum(others), ratios[at], ratios[end])
}

pub proof fn adding_never_lowers(a: Ratio, more: Ratio) {
  require not more.is_negative()
  claim a.is_at_most(a.plus(more))

  of_equals(a.top * more.bottom + more.top * a.bottom, a.bottom * more.bottom)
}

pub proof fn scaling_keeps_order(factor: Ratio, a: Ratio, b: Ratio) {
  require not factor.is_negative(), a.is_at_most(b)
  claim factor.times(a).is_at_most(factor.times(b))

  of_keeps_order(
    factor.top * a.top,
    factor.bottom * a.bottom,
    factor.top * b.top,
    factor.bottom * b.bottom,
  )
}

proof fn of_keeps_order(a: Int, b: Int, c: Int, d: Int) {
  require b > 0, d > 0, a * d <= c * b
  claim of(a, b).is_at_most(of(c, d))

  factors(a, b)
  factors(c, d)
}

pub proof fn order_chains(a: Ratio, b: Ratio, c: Ratio) {
  require a.is_at_most(b), b.is_at_most(c)
  claim a.is_at_most(c)
}

pub proof fn sum_covers_each(ratios: [Ratio]) {
  require every each in ratios { not each.is_negative() }
  claim not sum(ratios).is_negative() and every each in ratios { each.is_at_most(sum(ratios)) }

  if ratios.last() is some(last) {
    rest = ratios[..ratios.size - 1]
    sum_covers_each(rest)
    adding_never_lowers(sum(rest), last)
    adding_never_lowers(last, sum(rest))
  }
}
