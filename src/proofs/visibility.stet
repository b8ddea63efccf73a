// Why cross_multiply gives the correlation, and why adding visibilities never rounds.
part of visibility

// The sum of the first products of two runs of samples, paired by position.
spec fn paired(lower: [u8], upper: [u8], count: Int) -> Sum {
  require 0 <= 2 * count <= min(lower.size, upper.size)
  decreases count
  claim result.weight == count
  claim result.real.abs() <= 32_768 * count and result.imaginary.abs() <= 32_768 * count

  if count == 0 { return Sum {} }
  at = 2 * (count - 1)
  (a, b) = (twos_complement(lower[at]), twos_complement(lower[at + 1]))
  (c, d) = (twos_complement(upper[at]), twos_complement(upper[at + 1]))
  paired(lower, upper, count - 1)
    .plus(Sum { real: a * c + b * d, imaginary: b * c - a * d, weight: 1 })
}

// The samples that `during` puts at the same position were taken at the same moment.
proof fn lined_up(lower: Block, upper: Block, span: Span, count: Int) {
  require lower.span.start <= span.start, span.end <= lower.span.end
  require upper.span.start <= span.start, span.end <= upper.span.end
  require 0 <= count <= span.size()
  decreases count
  claim paired(lower.during(span), upper.during(span), count)
    == correlation(lower, upper, span.start, span.start + count)

  if count > 0 { lined_up(lower, upper, span, count - 1) }
}

pub proof fn only_shared_samples_count(lower: Block, upper: Block, start: Int, end: Int) {
  decreases end - start
  claim correlation(lower, upper, start, end) == correlation(
    lower,
    upper,
    max(start, max(lower.span.start, upper.span.start)),
    min(end, min(lower.span.end, upper.span.end)),
  )

  if start < end { only_shared_samples_count(lower, upper, start, end - 1) }
}

proof fn adds_exactly(x: Int, y: Int) {
  require x.abs() < 1 << 53, y.abs() < 1 << 53
  claim has_room(F64(x), F64(y)) == ((x + y).abs() < 1 << 53)
  claim if (x + y).abs() < 1 << 53 {
    identical(F64(x) + F64(y), F64(x + y)) and F64(x + y).to_int() == x + y
  }

  if y == 0 { prove -largest_part - F64(y) == F64(1 - (1 << 53) - y) }
}

pub proof fn correlations_join(lower: Block, upper: Block, start: Int, middle: Int, end: Int) {
  require start <= middle <= end
  decreases end - middle
  claim correlation(lower, upper, start, middle).plus(correlation(lower, upper, middle, end))
    == correlation(lower, upper, start, end)

  if middle < end { correlations_join(lower, upper, start, middle, end - 1) }
}

pub proof fn correlation_is_bounded(lower: Block, upper: Block, start: Int, end: Int) {
  require start <= end
  decreases end - start

  spec sum = correlation(lower, upper, start, end)
  claim 0 <= sum.weight <= end - start
  claim sum.real.abs() <= 32_768 * sum.weight and sum.imaginary.abs() <= 32_768 * sum.weight

  if start < end { correlation_is_bounded(lower, upper, start, end - 1) }
}

// This joins two proofs: what `correlator.run` claims of a credit is what `Ledger.credit` requires.
pub proof fn holds_one_sum(visibility: Visibility, sum: Sum) {
  require visibility.holds(sum)
  claim visibility.is_whole() and visibility.sum() == sum
}

pub proof fn sums_add(first: Visibility, second: Visibility, x: Sum, y: Sum) {
  require first.holds(x), second.holds(y), x.plus(y).fits()
  claim (first + second).holds(x.plus(y))

  adds_exactly(x.real, y.real)
  adds_exactly(x.imaginary, y.imaginary)
  adds_exactly(x.weight, y.weight)
}
