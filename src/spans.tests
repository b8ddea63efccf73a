fn span(start: Size, end: Size) -> Span { Span { start, end } }

expect span(0, 5).shared_with(span(3, 9)) == span(3, 5)
expect span(0, 5).shared_with(span(5, 9)) is none

test "a set finds spans that are unsorted, nested or repeated" {
  set = SpanSet.of([span(30, 31), span(12, 14), span(10, 20), span(10, 11), span(30, 31)])
  for sample in 0..40 {
    expect set.overlaps(span(sample, sample + 1)) == (10 <= sample < 20 or sample == 30)
  }

  expect set.overlaps(span(0, 100))
  expect not set.overlaps(span(20, 30))
}

expect not SpanSet.of([]).overlaps(span(0, 100))
