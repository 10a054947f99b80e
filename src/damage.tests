fn damaged(damage: Damage) -> Text { damage.apply("abcdef").utf8_lossy() }

const middle = Span { start: 1, end: 3 }

expect damaged(:flip_bit(0, 5)) == "Abcdef"
expect damaged(:flip_bit(5, 0)) == "abcdeg"
expect damaged(:zero_block(middle)) == "a\0\0def"
expect damaged(:repeat_block(middle)) == "abcbcdef"
expect damaged(:swap_blocks(middle, 2)) == "adebcf"
expect damaged(:swap_blocks(middle, 1)) == "adbcef"
expect damaged(:cut_tail(4)) == "abcd"
expect damaged(:cut_tail(0)) == ""

expect "{Damage.swap_blocks(middle, 2)}" == "swap 1..3 with 3..5"

test "a swap tests and hits both of its blocks" {
  swap = Damage.swap_blocks(middle, 2)
  expect swap.site() == Span { start: 1, end: 5 }
  expect swap.hits(Span { start: 4, end: 9 }) and not swap.hits(Span { start: 5, end: 9 })
}

test "a cut tests one byte, but hits all that it removes" {
  cut = Damage.cut_tail(3)
  expect cut.site() == Span { start: 3, end: 4 }
  expect cut.hits(Span { start: 2, end: 4 }) and cut.hits(Span { start: 5, end: 6 })
  expect not cut.hits(middle) and not cut.hits(Span { start: 5, end: 5 })
}
