// Visibilities, and the cross-multiplication that makes them.
import ./spans { Span }

// A sum of products of samples. The weight is how many products it has.
//
// Every part is a whole number. An F64 holds those exactly below 2^53, so there a sum is the same
// in whatever order the cores add it up.
pub data Visibility { real: F64 = 0.0, imaginary: F64 = 0.0, weight: F64 = 0.0 }

pub Visibility is vector

const exact_limit = 9_007_199_254_740_992.0  // 2^53

// Returns false if the addition that made this value may have rounded.
pub fn Visibility.is_exact(self) -> Bool {
  @real.abs() < exact_limit and @imaginary.abs() < exact_limit and @weight < exact_limit
}

// Returns the real part, the imaginary part and the weight.
pub fn Visibility.whole_parts(self) -> (Int, Int, Int) {
  (whole(@real), whole(@imaginary), whole(@weight))
}

fn whole(part: F64) -> Int { part.to_int() else panic("the tallies only hold exact sums") }

// A sample is two signed bytes: the real part, and then the imaginary part.
pub const sample_bytes = 2

// No part of a product is above 2^15, so a sum of this many is always exact.
pub const max_integration = 1 << 37

// The number of samples in one integration.
pub type IntegrationSize = Int where 1 <= it <= max_integration

// The samples that one antenna took during a span.
pub data Block { span: Span, bytes: List<u8> } where bytes.size == sample_bytes * span.size()

fn Block.during(self, span: Span) -> [u8] {
  require @span.start <= span.start, span.end <= @span.end

  @bytes[sample_bytes * (span.start - @span.start)..sample_bytes * (span.end - @span.start)]
}

// Sums lower × conjugate(upper) over the samples of the period that both blocks have.
pub fn cross_multiply(lower: Block, upper: Block, period: Span) -> Visibility {
  require period.size() <= max_integration

  span = lower.span.shared_with(upper.span)?.shared_with(period) else return Visibility {}
  (real, imaginary) = sum_products(lower.during(span), upper.during(span))
  Visibility { real: F64(real), imaginary: F64(imaginary), weight: F64(span.size()) }
}

simd fn sum_products(lower: [u8], upper: [u8]) -> (Int, Int) {
  require lower.size == upper.size, lower.size <= sample_bytes * max_integration

  var real = 0, imaginary = 0
  for at in 0..lower.size / sample_bytes {
    (a, b) = (signed(lower[2 * at]), signed(lower[2 * at + 1]))
    (c, d) = (signed(upper[2 * at]), signed(upper[2 * at + 1]))
    real += a * c + b * d
    imaginary += b * c - a * d
  }

  (real, imaginary)
}

fn signed(byte: u8) -> Int { i8.wrap(byte) }
