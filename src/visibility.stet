// Visibilities, and the cross-multiplication that makes them.
part proofs/visibility

import ./spans { Span }

// A sum of products of samples. The weight is how many products it has.
//
// Every part is a whole number. An F64 holds those exactly below 2^53, so there a sum is the same
// in whatever order the cores add it up.
pub data Visibility { real: F64 = 0.0, imaginary: F64 = 0.0, weight: F64 = 0.0 }

pub Visibility is vector

// What a Visibility stands for in a claim: whole numbers, whose arithmetic never rounds.
pub spec data Sum { real: Int = 0, imaginary: Int = 0, weight: Int = 0 }

pub spec fn Sum.plus(self, other: Sum) -> Sum {
  Sum {
    real: @real + other.real,
    imaginary: @imaginary + other.imaginary,
    weight: @weight + other.weight,
  }
}

pub spec fn Sum.fits(self) -> Bool {
  @real.abs() < 1 << 53 and @imaginary.abs() < 1 << 53 and @weight.abs() < 1 << 53
}

// Whether this is exactly that sum.
pub spec fn Visibility.holds(self, sum: Sum) -> Bool {
  sum.fits()
    and identical(@real, F64(sum.real))
    and identical(@imaginary, F64(sum.imaginary))
    and identical(@weight, F64(sum.weight))
}

// The sum that this holds, if it `is_whole`.
pub spec fn Visibility.sum(self) -> Sum {
  Sum {
    real: @real.to_int() else 0,
    imaginary: @imaginary.to_int() else 0,
    weight: @weight.to_int() else 0,
  }
}

pub spec fn Visibility.is_whole(self) -> Bool { @holds(@sum()) }

// Returns none if a part would reach 2^53, where it might be rounded.
pub inline fn Visibility.checked_add(self, other: Visibility) -> Visibility? {
  claim if @is_whole() and other.is_whole() {
    match result {
      some(total) => total.is_whole() and total.sum() == @sum().plus(other.sum())
      none => not @sum().plus(other.sum()).fits()
    }
  }

  proof if @is_whole() and other.is_whole() {
    adds_exactly(@sum().real, other.sum().real)
    adds_exactly(@sum().imaginary, other.sum().imaginary)
    adds_exactly(@sum().weight, other.sum().weight)
  }

  fits = has_room(@real, other.real)
    and has_room(@imaginary, other.imaginary)
    and has_room(@weight, other.weight)
  if fits { self + other } else { none }
}

const largest_part = 9_007_199_254_740_991.0  // 2^53 - 1

// This compares before adding, and the bound that matters is never rounded. It doesn't branch on a
// sign, since that's slow, and the tallies' locks are held meanwhile.
fn has_room(part: F64, more: F64) -> Bool { -largest_part - more <= part <= largest_part - more }

// Returns the real part, the imaginary part and the weight.
pub fn Visibility.whole_parts(self) -> (Int, Int, Int) {
  claim result == (@sum().real, @sum().imaginary, @sum().weight)

  (whole(@real), whole(@imaginary), whole(@weight))
}

fn whole(part: F64) -> Int { part.to_int() else panic("the tallies only hold exact sums") }

// A sample is two signed bytes: the real part, and then the imaginary part.
pub const sample_bytes = 2

// No part of a product is above 2^15, so a sum of this many is always exact.
pub const max_integration = 1 << 37

// The number of samples in one integration.
pub type IntegrationSize = Int where 1 <= it <= max_integration

// The samples that one antenna took during a span.
pub data Block { span: Span, bytes: List<u8> } where bytes.size == sample_bytes * span.size()

fn Block.during(self, span: Span) -> [u8] {
  require @span.start <= span.start, span.end <= @span.end

  @bytes[sample_bytes * (span.start - @span.start)..sample_bytes * (span.end - @span.start)]
}

// The real and imaginary parts of the sample that was taken at this time.
pub spec fn Block.sample(self, time: Int) -> (Int, Int)? {
  if not @span.has(time) { return none }
  at = 2 * (time - @span.start)
  (twos_complement(@bytes[at]), twos_complement(@bytes[at + 1]))
}

pub spec fn twos_complement(byte: u8) -> Int {
  if byte < 128 { byte } else { Int(byte) - 256 }
}

// lower × conjugate(upper) at one moment, or nothing unless both antennas took a sample then.
pub spec fn product(lower: Block, upper: Block, time: Int) -> Sum {
  (some((a, b)), some((c, d))) = (lower.sample(time), upper.sample(time)) else return Sum {}
  Sum { real: a * c + b * d, imaginary: b * c - a * d, weight: 1 }
}

// The sum of the products at each moment from `start` up to `end`.
pub spec fn correlation(lower: Block, upper: Block, start: Int, end: Int) -> Sum {
  decreases end - start

  if end <= start { return Sum {} }
  correlation(lower, upper, start, end - 1).plus(product(lower, upper, end - 1))
}

// Whether the block has just what the whole signal has during the window.
pub spec fn is_excerpt(block: Block?, signal: Block, window: Span) -> Bool {
  every time in window.start..window.end { block?.sample(time) == signal.sample(time) }
}

// Sums lower × conjugate(upper) over the samples of the period that both blocks have.
pub fn cross_multiply(lower: Block, upper: Block, period: Span) -> Visibility {
  require period.size() <= max_integration
  claim result.holds(correlation(lower, upper, period.start, period.end))

  proof only_shared_samples_count(lower, upper, period.start, period.end)
  span = lower.span.shared_with(upper.span)?.shared_with(period) else return Visibility {}
  (real, imaginary) = sum_products(lower.during(span), upper.during(span))
  proof lined_up(lower, upper, span, span.size())
  Visibility { real: F64(real), imaginary: F64(imaginary), weight: F64(span.size()) }
}

simd fn sum_products(lower: [u8], upper: [u8]) -> (Int, Int) {
  require lower.size == upper.size, lower.size <= sample_bytes * max_integration
  claim result.0 == paired(lower, upper, lower.size / 2).real
  claim result.1 == paired(lower, upper, lower.size / 2).imaginary

  var real = 0, imaginary = 0
  for at in 0..lower.size / sample_bytes {
    invariant real == paired(lower, upper, at).real
    invariant imaginary == paired(lower, upper, at).imaginary

    (a, b) = (signed(lower[2 * at]), signed(lower[2 * at + 1]))
    (c, d) = (signed(upper[2 * at]), signed(upper[2 * at + 1]))
    real += a * c + b * d
    imaginary += b * c - a * d
  }

  (real, imaginary)
}

fn signed(byte: u8) -> Int { i8.wrap(byte) }
