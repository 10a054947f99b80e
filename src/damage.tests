import ../tests/helpers { span }

fn damaged(damage: Damage) -> Text { damage.apply("abcdef").utf8_lossy() }

const middle = span(1, 3)

expect damaged(:flip_bit(0, 5)) == "Abcdef"
expect damaged(:flip_bit(5, 0)) == "abcdeg"
expect damaged(:zero_block(middle)) == "a\0\0def"
expect damaged(:repeat_block(middle)) == "abcbcdef"
expect damaged(:swap_blocks(middle, span(3, 5))) == "adebcf"
expect damaged(:swap_blocks(middle, span(3, 4))) == "adbcef"
expect damaged(:swap_blocks(middle, span(5, 6))) == "afdebc"
expect damaged(:swap_blocks(span(5, 6), middle)) == "afdebc"
expect damaged(:cut_tail(4)) == "abcd"
expect damaged(:cut_tail(0)) == ""

expect "{Damage.swap_blocks(middle, span(3, 5))}" == "swap 1..3 with 3..5"

test "a swap tests and hits both of its blocks" {
  swap = Damage.swap_blocks(middle, span(3, 5))
  expect swap.sites() == [middle, span(3, 5)]
  expect swap.hits(Span { start: 4, end: 9 }) and not swap.hits(Span { start: 5, end: 9 })
}

test "a swap doesn't hit the bytes between its blocks" {
  swap = Damage.swap_blocks(middle, span(5, 6))
  byte = each(0..8)
  expect swap.hits(span(byte, byte + 1)) == (byte is 1 | 2 | 5)
}

test "a cut tests one byte, but hits all that it removes" {
  cut = Damage.cut_tail(3)
  expect cut.sites() == [span(3, 4), span(0, 0)]
  expect cut.hits(Span { start: 2, end: 4 }) and cut.hits(Span { start: 5, end: 6 })
  expect not cut.hits(middle) and not cut.hits(Span { start: 5, end: 5 })
}
