// Chooses the damage that a survey tries.

import ./damage { Damage, Kind }
import ./span { Span }

pub type Positive = Int where it >= 1

// - `span`: the part of the encoding to test, or none for all of it. Blocks are counted from its
//   start, and the last may be short.
// - `stride`: to save time, test only bytes and blocks that start at least this many bytes apart.
pub data Plan {
  kinds: List<Kind> = copy Kind.all,
  block_size: Positive = 16,
  span: Span? = none,
  stride: Positive = 1,
}

// Lists the damage for an encoding of `size` bytes, by kind and then by position.
pub fn planned_damage(plan: Plan, size: Size) -> List<Damage> {
  span = plan.span else Span { start: 0, end: size }
  Kind.all.filter(kind => plan.kinds.has(kind)).flat_map(kind => damage_of_kind(plan, kind, span))
}

fn damage_of_kind(plan: Plan, kind: Kind, span: Span) -> List<Damage> {
  width = if kind is :flip_bit | :cut_tail { 1 } else { plan.block_size }
  var planned = List<Damage>()
  for index in 0..span.size().ceil_div(width) by plan.stride.ceil_div(width) {
    start = span.start + index * width
    block = block_at(start, width, span)
    match kind {
      :flip_bit => for bit in 0..8 { planned.push(:flip_bit(start, bit)) }
      :zero_block => planned.push(:zero_block(block))
      :repeat_block => planned.push(:repeat_block(block))
      :swap_blocks => if block.end < span.end {
        planned.push(:swap_blocks(block, block_at(block.end, width, span)))
      }
      :cut_tail => planned.push(:cut_tail(start))
    }
  }

  planned
}

fn block_at(start: Size, width: Positive, span: Span) -> Span {
  Span { start, end: start + min(width, span.end - start) }
}
