// The rules for bounding a formula, and why they never leave out a value. This is only for claims:
// span.stet does the arithmetic.
import ./formula { Operator, combined }
import ./fraction { Rational }

pub spec data Bounds { low: Rational, high: Rational }

pub spec fn is_at_most(a: Rational, b: Rational) -> Bool {
  a.bottom > 0 and b.bottom > 0 and a.top * b.bottom <= b.top * a.bottom
}

pub spec fn Bounds.has(self, value: Rational) -> Bool {
  is_at_most(@low, value) and is_at_most(value, @high)
}

// It's none if the divisor may be zero.
pub spec fn combined_bounds(operator: Operator, a: Bounds, b: Bounds) -> Bounds? {
  match operator {
    :add => Bounds { low: sum(a.low, b.low), high: sum(a.high, b.high) }
    :subtract => Bounds { low: sum(a.low, negated(b.high)), high: sum(a.high, negated(b.low)) }
    :multiply => multiplied(a, b)
    :divide if is_same_side(b.low, b.high) =>
      multiplied(a, Bounds { low: inverse(b.high), high: inverse(b.low) })
    :divide => none
    :least => Bounds { low: least(a.low, b.low), high: least(a.high, b.high) }
    :greatest => Bounds { low: greatest(a.low, b.low), high: greatest(a.high, b.high) }
  }
}

pub spec fn multiplied(a: Bounds, b: Bounds) -> Bounds {
  (first, second) = (scaled(a, b.low), scaled(a, b.high))
  Bounds { low: least(first.low, second.low), high: greatest(first.high, second.high) }
}

pub spec fn scaled(a: Bounds, factor: Rational) -> Bounds {
  (low, high) = (product(a.low, factor), product(a.high, factor))
  if factor.top < 0 { Bounds { low: high, high: low } } else { Bounds { low, high } }
}

spec fn is_same_side(a: Rational, b: Rational) -> Bool {
  (a.top > 0 and b.top > 0) or (a.top < 0 and b.top < 0)
}

spec fn sum(a: Rational, b: Rational) -> Rational {
  Rational { top: a.top * b.bottom + b.top * a.bottom, bottom: a.bottom * b.bottom }
}

spec fn negated(a: Rational) -> Rational { Rational { top: -a.top, bottom: a.bottom } }

spec fn product(a: Rational, b: Rational) -> Rational {
  Rational { top: a.top * b.top, bottom: a.bottom * b.bottom }
}

spec fn inverse(a: Rational) -> Rational {
  if a.top < 0 {
    Rational { top: -a.bottom, bottom: -a.top }
  } else {
    Rational { top: a.bottom, bottom: a.top }
  }
}

spec fn least(a: Rational, b: Rational) -> Rational {
  if is_at_most(a, b) { a } else { b }
}

spec fn greatest(a: Rational, b: Rational) -> Rational {
  if is_at_most(b, a) { a } else { b }
}

// Operands within their bounds give an answer, and it's within the combined bounds.
pub proof fn bounds_hold(operator: Operator, a: Bounds, b: Bounds, x: Rational, y: Rational) {
  require a.has(x), b.has(y)
  claim if combined_bounds(operator, a, b) is some(both) {
    combined(operator, x, y) is some(answer) and both.has(answer)
  }

  match operator {
    :add => {
      // Each end of the bounds is dealt with in turn, here and below.
      sum_keeps_order(a.low, x, b.low, y)

      // The high end.
      sum_keeps_order(x, a.high, y, b.high)
    }
    :subtract => {
      sum_keeps_order(a.low, x, negated(b.high), negated(y))
      sum_keeps_order(x, a.high, negated(y), negated(b.low))
    }
    :multiply => product_is_bounded(a, b, x, y)
    :divide => if is_same_side(b.low, b.high) {
      inverse_is_bounded(b, y)
      product_is_bounded(a, Bounds { low: inverse(b.high), high: inverse(b.low) }, x, inverse(y))
    }
    :least | :greatest => {
      // The lesser and the greater of two numbers both grow with them.
      choice_keeps_order(a.low, x, b.low, y)

      // The high end.
      choice_keeps_order(x, a.high, y, b.high)
    }
  }
}

pub proof fn order_is_transitive(a: Rational, b: Rational, c: Rational) {
  claim if is_at_most(a, b) and is_at_most(b, c) { is_at_most(a, c) }
}

proof fn sum_keeps_order(a: Rational, x: Rational, b: Rational, y: Rational) {
  require is_at_most(a, x), is_at_most(b, y)
  claim is_at_most(sum(a, b), sum(x, y))
}

proof fn choice_keeps_order(a: Rational, x: Rational, b: Rational, y: Rational) {
  require is_at_most(a, x), is_at_most(b, y)
  claim is_at_most(least(a, b), least(x, y)) and is_at_most(greatest(a, b), greatest(x, y))
}

proof fn scaled_is_bounded(a: Bounds, x: Rational, factor: Rational) {
  require a.has(x), factor.bottom > 0
  claim scaled(a, factor).has(product(x, factor))

  size = factor.top.abs() * factor.bottom
  mul_monotonic(a.low.top * x.bottom, x.top * a.low.bottom, size)
  mul_monotonic(x.top * a.high.bottom, a.high.top * x.bottom, size)
}

// The product lies between those of `x` with each end of `b`, and those are within the bounds.
proof fn product_is_bounded(a: Bounds, b: Bounds, x: Rational, y: Rational) {
  require a.has(x), b.has(y)
  claim multiplied(a, b).has(product(x, y))

  scaled_is_bounded(b, y, x)
  (first, second) = (scaled(a, b.low), scaled(a, b.high))
  (from, to) = (product(x, b.low), product(x, b.high))
  if x.top < 0 {
    between_is_bounded(first, second, to, product(x, y), from)
  } else {
    between_is_bounded(first, second, from, product(x, y), to)
  }
}

proof fn between_is_bounded(a: Bounds, b: Bounds, from: Rational, x: Rational, to: Rational) {
  require (a.has(from) and b.has(to)) or (b.has(from) and a.has(to))
  require is_at_most(from, x), is_at_most(x, to)
  claim is_at_most(least(a.low, b.low), x) and is_at_most(x, greatest(a.high, b.high))
}

proof fn inverse_is_bounded(b: Bounds, y: Rational) {
  require b.has(y), is_same_side(b.low, b.high)
  claim y.top != 0 and Bounds { low: inverse(b.high), high: inverse(b.low) }.has(inverse(y))
}
