fn block(start: Size, parts: [Int]) -> Block {
  Block {
    span: Span { start, end: start + parts.size / 2 },
    bytes: parts.map(part => u8.wrap(part)),
  }
}

const long_period = Span { start: 0, end: 1_000_000 }

test "the upper antenna's sample is conjugated" {
  // (1 + 2i)(3 - 4i) = 11 + 2i
  expect cross_multiply(block(0, [1, 2]), block(0, [3, 4]), long_period)
    == Visibility { real: 11.0, imaginary: 2.0, weight: 1.0 }
}

test "samples are matched by when they were taken" {
  early = block(0, [1, 0, 2, 0, 3, 0])
  late = block(1, [10, 0, 0, -100, 7, 7])
  expect cross_multiply(early, late, long_period)
    == Visibility { real: 20.0, imaginary: 300.0, weight: 2.0 }
  expect cross_multiply(early, late, Span { start: 2, end: 4 })
    == Visibility { imaginary: 300.0, weight: 1.0 }
  expect cross_multiply(early, late, Span { start: 3, end: 4 }) == Visibility {}
  expect cross_multiply(early, block(3, [1, 1]), long_period) == Visibility {}
}

test "a long run of the largest samples doesn't overflow" {
  loud = block(0, List.filled(200_000, -128))
  expect cross_multiply(loud, loud, long_period)
    == Visibility { real: 3_276_800_000.0, weight: 100_000.0 }
}

test "a sum may come up to 2^53, and no further" {
  unit = each(Visibility { real: 1.0 }, Visibility { imaginary: 1.0 }, Visibility { weight: 1.0 })
  one = unit * each(1.0, -1.0)
  largest = one * 9_007_199_254_740_991.0
  expect (largest - one).checked_add(one) == largest
  expect largest.checked_add(-one) == largest - one
  expect largest.checked_add(one * each(1.0, 2.0)) is none
}
