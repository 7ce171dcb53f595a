// Numbers with about 32 significant digits, by double-double arithmetic.
//
// Strong guesses make one question billions of times as informative as another, and an F64 would
// round the weaker one away. The extra digits also let an error of exactly 0.1 meet a target of
// 0.1.

// The number is the sum of the two, and `high` is the F64 that's nearest to it.
pub type Wide { pub readonly high: F64, low: F64 }

pub fn Wide.new(x: F64) -> Wide { Wide { high: x, low: 0.0 } }

pub fn Wide.negated(self) -> Wide { Wide { high: -@high, low: -@low } }

pub fn Wide.plus(self, other: Wide) -> Wide {
  highs = exact_sum(@high, other.high)
  exact_sum(highs.high, highs.low + (@low + other.low))
}

pub fn Wide.minus(self, other: Wide) -> Wide { @plus(other.negated()) }

pub fn Wide.times(self, other: Wide) -> Wide {
  product = @high * other.high
  lost = @high.mul_add(other.high, -product)
  exact_sum(product, lost + (@high * other.low + @low * other.high))
}

pub fn Wide.over(self, divisor: Wide) -> Wide {
  quotient = @high / divisor.high
  remainder = @minus(divisor.times(Wide(quotient)))
  exact_sum(quotient, remainder.high / divisor.high)
}

// The F64 that's nearest to the square root of a positive number.
pub fn Wide.root(self) -> F64 {
  rough = @high.sqrt()
  rough + @minus(Wide(rough).times(Wide(rough))).high / (2.0 * rough)
}

// This is Knuth's two-sum, which finds what rounding took from a sum.
fn exact_sum(a: F64, b: F64) -> Wide {
  high = a + b
  b_part = high - a
  Wide { high, low: (a - (high - b_part)) + (b - b_part) }
}
