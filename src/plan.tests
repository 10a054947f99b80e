import ./frames { plain_frames }

fn described(plan: Plan, size: Size) -> Text {
  planned_damage(plan, size, []).map(damage => "{damage}").join(", ")
}

expect planned_damage(Plan {}, 0, []) == []
expect planned_damage(Plan { kinds: [] }, 9, []) == []
expect described(Plan { kinds: [:cut_tail, :cut_tail] }, 2) == "cut at 0, cut at 1"

test "every bit of every byte is flipped" {
  planned = planned_damage(Plan { kinds: [:flip_bit] }, 3, [])
  expect planned.size == 24 and planned.has(:flip_bit(each(0..3), each(0..8)))
}

test "blocks are counted from the span's start, and the last may be short" {
  plan = Plan { block_size: 4, span: Span { start: 1, end: 10 } }
  expect described(Plan { ..plan, kinds: [:zero_block] }, 20) == "zero 1..5, zero 5..9, zero 9..10"
  expect described(Plan { ..plan, kinds: [:swap_blocks] }, 20)
    == "swap 1..5 with 5..9, swap 5..9 with 9..10"
}

test "a stride skips bytes and blocks" {
  expect described(Plan { kinds: [:repeat_block, :cut_tail], block_size: 2, stride: 3 }, 8)
    == "repeat 0..2, repeat 4..6, cut at 0, cut at 3, cut at 6"
}

test "a stride that's no larger than a block skips no block" {
  expect described(Plan { kinds: [:zero_block], block_size: 4, stride: each(1..=4) }, 9)
    == "zero 0..4, zero 4..8, zero 8..9"
}

test "a block or a stride may be larger than the encoding" {
  huge = Int.max_value()
  plan = Plan { kinds: [:zero_block, :swap_blocks, :cut_tail], block_size: huge, stride: huge }
  expect described(plan, 3) == "zero 0..3, cut at 0"
}

test "nothing outside the span is tested" {
  span = Span { start: each(0..=3), end: each(3..=9) }
  plan = Plan { span, block_size: each(1..=5), stride: each(1..=3) }
  for damage in planned_damage(plan, 9, []) {
    for site in damage.sites().first_items(if damage.kind() is :swap_blocks { 2 } else { 1 }) {
      expect span.start <= site.start < site.end <= span.end
    }
  }
}

// Walks the span a byte at a time, and takes each block that's far enough from the last one taken.
fn plain_plan(plan: Plan, span: Span) -> List<Damage> {
  bytes = plain_blocks(span, 1, plan.stride)
  blocks = plain_blocks(span, plan.block_size, plan.stride)
  every_block = plain_blocks(span, plan.block_size, 1)

  var planned = List<Damage>()
  if plan.kinds.has(:flip_bit) {
    for byte in bytes {
      for bit in 0..=7 { planned.push(:flip_bit(byte.start, bit)) }
    }
  }

  if plan.kinds.has(:zero_block) { planned += blocks.map(block => Damage.zero_block(block)) }
  if plan.kinds.has(:repeat_block) { planned += blocks.map(block => Damage.repeat_block(block)) }
  if plan.kinds.has(:swap_blocks) {
    for block in blocks {
      next = every_block.first_where(other => other.start == block.end) else continue
      planned.push(:swap_blocks(block, next))
    }
  }

  if plan.kinds.has(:cut_tail) { planned += bytes.map(byte => Damage.cut_tail(byte.start)) }
  planned
}

fn plain_blocks(span: Span, size: Positive, stride: Positive) -> List<Span> {
  var blocks = List<Span>()
  for start in span.start..span.end {
    if (start - span.start) % size != 0 { continue }
    if blocks.last() is some(previous) and start - previous.start < stride { continue }
    blocks.push(Span { start, end: min(start + size, span.end) })
  }

  blocks
}

test "every small plan lists what a plain walk of its span does" {
  span = Span { start: each(0..=2), end: each(2..=11) }
  for block_size in 1..=5 {
    for stride in 1..=7 {
      plan = Plan { span, block_size, stride }
      expect planned_damage(plan, 12, []) == plain_plan(plan, span)
    }
  }
}

test "a plan has just its own kinds, in a fixed order" (kinds: List<Kind>) {
  plan = Plan { kinds, block_size: 2 }
  expect planned_damage(plan, 5, []) == plain_plan(plan, Span { start: 0, end: 5 })
}

test "damage is of the kind that it was planned as" {
  kind = each(Kind.all)
  planned = planned_damage(Plan { kinds: [kind], block_size: 1 }, 2, [])
  expect not planned.is_empty() and planned.all(damage => damage.kind() == kind)
}

test "by default, every kind is tried on every byte, in blocks of 16" {
  stated = Plan { kinds: copy Kind.all, block_size: 16, span: none, stride: 1 }
  expect planned_damage(Plan {}, 40, []) == plain_plan(stated, Span { start: 0, end: 40 })
}

// Goes through all the damage that fits `size` bytes, in the order of a map, and keeps what's
// wanted.
fn in_map_order(wanted: [Damage], size: Size) -> List<Damage> {
  var blocks = List<Span>()
  for start in 0..size {
    for end in start + 1..=size { blocks.push(Span { start, end }) }
  }

  var all = List.filled_by(8 * size, at => Damage.flip_bit(at / 8, at % 8))
  all += blocks.map(block => Damage.zero_block(block))
  all += blocks.map(block => Damage.repeat_block(block))
  for first in blocks {
    for second in blocks {
      if first.end <= second.start { all.push(:swap_blocks(first, second)) }
    }
  }

  all += List.filled_by(size, at => Damage.cut_tail(at))
  set = Set.of(wanted)
  all.filter(damage => set.has(damage))
}

type Small = Int where 1 <= it <= 12
type Sizes = List<Small> where it.size <= 4

test "more block sizes add what each would list alone, in order and once" (
  block_size: Small,
  sizes: Sizes,
  stride: Small,
) {
  span = Span { start: each(0, 1), end: 11 }
  plan = Plan { span, block_size, stride, more_block_sizes: sizes.map(size => Positive(size)) }
  var wanted = plain_plan(plan, span)
  for size in sizes {
    wanted += plain_plan(Plan { ..plan, block_size: size }, span)
  }

  expect planned_damage(plan, 12, []) == in_map_order(wanted, 12)
}

// Takes each length on its own, as README.md describes it.
fn plain_runs(plan: Plan, frames: [Span]) -> List<Damage> {
  var planned = List<Damage>()
  for length in 1..=plan.longest_run {
    var runs = List<Span>()
    for last, frame in frames {
      if last + 1 >= length {
        runs.push(Span { start: frames[last + 1 - length].start, end: frame.end })
      }
    }

    var allowed_from = 0
    for at, run in runs {
      if run.start < allowed_from { continue }
      allowed_from = run.start + plan.stride
      planned += [Damage.zero_block(run), Damage.repeat_block(run), Damage.cut_tail(run.start)]
      if runs.get(at + length) is some(next) { planned.push(:swap_blocks(run, next)) }
    }
  }

  planned.filter(damage => plan.kinds.has(damage.kind()))
}

// Lays out spans in ten bytes. A digit in base 3 says whether its byte is padding, starts a span or
// goes on with one.
fn laid_out(digits: Int) -> List<Span> {
  var spans = List<Span>()
  for byte in 0..10 {
    digit = digits / 3.pow(byte) % 3
    if digit == 2 and edit spans.last() is some(last) and last.end == byte {
      last.end += 1
    } else if digit > 0 {
      spans.push(Span { start: byte, end: byte + 1 })
    }
  }

  spans
}

type Offset = Int where 0 <= it <= 10
type Strays = List<(Offset, Offset)> where it.size <= 2

test "runs add what a plain walk of each length does, in order and once" (
  digits: u16,
  strays: Strays,
  kinds: List<Kind>,
  block_size: Small,
  other_size: Small,
) {
  spans =
    strays.map(((a, b)) => Span { start: min(a, b), end: max(a, b) }) + laid_out(digits).reversed()
  for span in [Span { start: 0, end: 10 }, Span { start: 1, end: 9 }] {
    for stride in 1..=4 {
      for longest_run in [0, 1, 2, 3, 11] {
        plan = Plan { kinds, span, block_size, stride, longest_run, more_block_sizes: [other_size] }
        wanted = plain_plan(plan, span)
          + plain_plan(Plan { ..plan, block_size: other_size }, span)
          + plain_runs(plan, plain_frames(spans, span))
        expect planned_damage(plan, 10, spans) == in_map_order(wanted, 10)
      }
    }
  }
}

test "with a longest run of 0 and one block size, spans change nothing" (
  digits: u16,
  block_size: Small,
  stride: Small,
) {
  plan = Plan { block_size, stride, longest_run: 0 }
  expect planned_damage(plan, 10, laid_out(digits)) == plain_plan(plan, Span { start: 0, end: 10 })
}
