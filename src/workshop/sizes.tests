test "shrinkage compounds" {
  expect shrink(300, 10) == 270
  expect shrink(270, 10) == 243
  expect shrink(300, -0.08) == 300.24
}

test "a size is rounded to the nearest micrometer" {
  expect shrink(0.003, 50) == 0.002
  expect shrink(0.003, 50.001) == 0.001
}

test "a size can't leave its range" {
  expect shrink(0.001, 50.001) is none
  expect shrink(100_000, -0.001) is none
  expect shrink(50_000, -100) == 100_000
}

test "a tolerance goes both ways, and is never rounded outward" {
  expect acceptable(300, 1) == Span { low: 297, high: 303 }
  expect acceptable(300, 0) == Span { low: 300, high: 300 }
  expect acceptable(0.199, 1) == Span { low: 0.198, high: 0.2 }
  expect acceptable(100_000, 100) == Span { low: 0.001, high: 100_000 }
}

test "undoing shrinkage gives every size that rounds into the span" {
  expect Span { low: 270, high: 279 }.before(10) == Span { low: 300, high: 310 }
  expect Span { low: 1, high: 1 }.before(75) == Span { low: 3.998, high: 4.001 }
  expect Span { low: 0.003, high: 0.003 }.before(-100) is none
  expect Span { low: 99_000, high: 100_000 }.before(10) is none
}
