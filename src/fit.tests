const leg = Target { size: 1000, under: 10, over: 10 }
const terms = Terms { length: leg, width: Target { size: 400, under: 4, over: 4 }, max_groups: 1 }

test "cloth that shrinks by 20% needs 25% more, and not 20%" {
  expect span_for(Target { size: 1000, under: 0, over: 0 }, 500, 400)
    == Span { low: 250, high: 250 }
  expect finished_size(leg, 500, 400, 250) == 1000
  expect finished_size(leg, 500, 400, 200) == 960
}

test "a size that's exactly on a limit is within tolerance" {
  expect span_for(Target { size: 1000, under: 5, over: 20 }, 500, 500) == Span { low: -5, high: 20 }
}

test "cloth that grows is cut smaller" {
  expect span_for(leg, 500, 510) == Span { low: -29, high: -10 }
}

test "a roll's window suits all of its readings" {
  readings = [Reading { length: 480, width: 500 }, Reading { length: 482, width: 498 }]
  expect window_for(readings, 500, terms)
    == Window { length: Span { low: 32, high: 47 }, width: Span { low: -6, high: 10 } }
  expect window_for([], 500, terms) is none
}

test "the size that's shown is within tolerance at both ends of a span" (
  target: Target,
  square: Length,
  washed: Length,
) {
  span = span_for(target, square, washed)
  if span.low > span.high { return }
  for enlargement in [span.low, span.high] {
    size = finished_size(target, square, washed, enlargement)
    expect target.size - target.under <= size <= target.size + target.over
  }
}
