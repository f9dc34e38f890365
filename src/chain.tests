import ./testing/samples { span }

test "a gap has the spans on either side of it" {
  // The second span is inside the first, so it isn't the one before the middle gap.
  expect gaps([span(10, 40), span(20, 30), span(50, 60)], 0, 70) == [
    Gap { span: span(0, 10), before: none, after: 0 },
    Gap { span: span(40, 50), before: 0, after: 2 },
    Gap { span: span(60, 70), before: 2, after: none },
  ]
}

test "a long span overlaps each one that starts inside it" {
  expect overlaps([span(0, 50), span(10, 20), span(40, 60), span(60, 70)]) == [
    Overlap { span: span(10, 20), earlier: 0, later: 1 },
    Overlap { span: span(40, 50), earlier: 0, later: 2 },
  ]
}

test "a gap and an overlap of the same length don't cancel out" {
  expect not is_unbroken([span(0, 20), span(10, 30), span(40, 50)], 0, 50)
}

test "a car that hasn't moved has nothing to account for" {
  expect is_unbroken([], 5, 5) and gaps([], 5, 5).is_empty() and overlaps([]).is_empty()
  expect not is_unbroken([], 5, 6)
}

type Small = Int where 0 <= it <= 6

test "the chain agrees with counting the owners of each mile" (drawn: List<(Small, Small)>) {
  spans = drawn.map(((start, extra)) => span(start, start + extra + 1)).sorted_by(it => it.start)
  last = spans.map(it => it.end).max() else 0
  var is_exact = true
  for mile in 0..last {
    owners = spans.count(it => it.start <= mile and mile < it.end)
    expect gaps(spans, 0, last).count(gap => gap.span.has(mile)) == max(0, 1 - owners)
    expect overlaps(spans).count(overlap => overlap.span.has(mile)) == max(0, owners - 1)
    if owners != 1 { is_exact = false }
  }

  expect is_unbroken(spans, 0, last) == is_exact
}
