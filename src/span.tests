test "spans overlap when they share a byte" {
  a = Span { start: each(0..=2), end: each(2..=4) }
  start = each(0..=5)
  b = Span { start, end: start + each(0..=2) }
  expect a.overlaps(b) == any offset in 0..8 { a.has(offset) and b.has(offset) }
}
