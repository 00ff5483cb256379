// Rational numbers, for claims to say what a Fraction is worth. None of this is ever run.
part proofs/ratio

// Each number has only one form, so `==` compares values.
pub spec type Ratio { pub readonly top: Int, pub readonly bottom: Int }
  claim @bottom > 0 and gcd(@top, @bottom) == 1

pub spec fn whole(n: Int) -> Ratio { Ratio { top: n, bottom: 1 } }

pub spec fn zero() -> Ratio { whole(0) }

pub spec fn one() -> Ratio { whole(1) }

pub spec fn of(top: Int, bottom: Int) -> Ratio {
  opaque

  require bottom > 0

  lowest = reduced(top, bottom)
  proof gcd_scales(lowest.0, lowest.1, gcd(top, bottom))
  Ratio { top: lowest.0, bottom: lowest.1 }
}

// Whether this is the same number as `top / bottom`.
pub spec fn Ratio.equals(self, top: Int, bottom: Int) -> Bool { @top * bottom == top * @bottom }

pub spec fn Ratio.is_at_most(self, other: Ratio) -> Bool {
  @top * other.bottom <= other.top * @bottom
}

pub spec fn Ratio.is_negative(self) -> Bool { @top < 0 }

// Whether `n` is less than 1 away.
pub spec fn Ratio.is_near(self, n: Int) -> Bool {
  opaque
  (n - 1) * @bottom < @top < (n + 1) * @bottom
}

pub spec fn Ratio.floor(self) -> Int {
  opaque
  @top.floor_div(@bottom)
}

pub spec fn Ratio.ceiling(self) -> Int {
  opaque
  @top.ceil_div(@bottom)
}

// The nearest whole number, or the higher of two that tie.
pub spec fn Ratio.nearest(self) -> Int { of(1, 2).plus(self).floor() }

pub spec fn Ratio.plus(self, other: Ratio) -> Ratio {
  opaque
  of(@top * other.bottom + other.top * @bottom, @bottom * other.bottom)
}

pub spec fn Ratio.minus(self, other: Ratio) -> Ratio {
  opaque
  of(@top * other.bottom - other.top * @bottom, @bottom * other.bottom)
}

pub spec fn Ratio.times(self, other: Ratio) -> Ratio {
  opaque
  of(@top * other.top, @bottom * other.bottom)
}

pub spec fn sum(ratios: [Ratio]) -> Ratio {
  last = ratios.last() else return zero()
  sum(ratios[..ratios.size - 1]).plus(last)
}
