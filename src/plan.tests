fn described(plan: Plan, size: Size) -> Text {
  planned_damage(plan, size).map(damage => "{damage}").join(", ")
}

expect planned_damage(Plan {}, 0) == []
expect planned_damage(Plan { kinds: [] }, 9) == []
expect described(Plan { kinds: [:cut_tail, :cut_tail] }, 2) == "cut at 0, cut at 1"

test "every bit of every byte is flipped" {
  planned = planned_damage(Plan { kinds: [:flip_bit] }, 3)
  expect planned.size == 24 and planned.has(:flip_bit(each(0..3), each(0..8)))
}

test "blocks are counted from the span's start, and the last may be short" {
  plan = Plan { block_size: 4, span: Span { start: 1, end: 10 } }
  expect described(Plan { ..plan, kinds: [:zero_block] }, 20) == "zero 1..5, zero 5..9, zero 9..10"
  expect described(Plan { ..plan, kinds: [:swap_blocks] }, 20)
    == "swap 1..5 with 5..9, swap 5..9 with 9..10"
}

test "a stride skips bytes and blocks" {
  expect described(Plan { kinds: [:repeat_block, :cut_tail], block_size: 2, stride: 3 }, 8)
    == "repeat 0..2, repeat 4..6, cut at 0, cut at 3, cut at 6"
}

test "a stride that's no larger than a block skips no block" {
  expect described(Plan { kinds: [:zero_block], block_size: 4, stride: each(1..=4) }, 9)
    == "zero 0..4, zero 4..8, zero 8..9"
}

test "a block or a stride may be larger than the encoding" {
  huge = Int.max_value()
  plan = Plan { kinds: [:zero_block, :swap_blocks, :cut_tail], block_size: huge, stride: huge }
  expect described(plan, 3) == "zero 0..3, cut at 0"
}

test "nothing outside the span is tested" {
  span = Span { start: each(0..=3), end: each(3..=9) }
  plan = Plan { span, block_size: each(1..=5), stride: each(1..=3) }
  for damage in planned_damage(plan, 9) {
    expect span.start <= damage.site().start < damage.site().end <= span.end
  }
}
