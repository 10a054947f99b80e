// Chooses the damage that a survey tries.

import ./damage { Damage, Kind }
import ./frames { find_frames }
import ./span { Span }

pub type Positive = Int where it >= 1
pub type NonNegative = Int where it >= 0

// - `span`: the part of the encoding to test, or none for all of it. Blocks are counted from its
//   start, and the last may be short.
// - `stride`: to save time, test only bytes, blocks and runs that start at least this many bytes
//   apart.
// - `more_block_sizes`: each is used as `block_size` is.
// - `longest_run`: the most frames that are damaged as one block. With 0, no damage is made from
//   frames.
pub data Plan {
  kinds: List<Kind> = copy Kind.all,
  block_size: Positive = 16,
  span: Span? = none,
  stride: Positive = 1,
  more_block_sizes: List<Positive> = [],
  longest_run: NonNegative = 1,
}

// Lists the damage for an encoding of `size` bytes whose records have these spans, by kind and then
// by position, each act once.
pub fn planned_damage(plan: Plan, size: Size, spans: [Span]) -> List<Damage> {
  span = plan.span else Span { start: 0, end: size }
  frames = find_frames(spans, span)
  Kind.all
    .filter(kind => plan.kinds.has(kind))
    .flat_map(kind => damage_of_kind(plan, kind, span, frames))
}

fn damage_of_kind(plan: Plan, kind: Kind, span: Span, frames: [Span]) -> List<Damage> {
  var planned = widths(plan, kind).flat_map(width => damage_on_grid(kind, span, width, plan.stride))
  planned.append(damage_to_runs(kind, frames, plan.longest_run, plan.stride))
  planned.sort_by(damage => position(damage))
  planned.dedup()
  planned
}

// The sizes of the blocks that get this kind of damage, each once.
fn widths(plan: Plan, kind: Kind) -> List<Positive> {
  if kind is :flip_bit | :cut_tail { return [1] }
  var sizes = plan.more_block_sizes + [plan.block_size]
  sizes.sort()
  sizes.dedup()
  sizes
}

fn damage_on_grid(kind: Kind, span: Span, width: Positive, stride: Positive) -> List<Damage> {
  var planned = List<Damage>()
  for index in 0..span.size().ceil_div(width) by stride.ceil_div(width) {
    block = block_at(span.start + index * width, width, span)
    next = if block.end < span.end { some(block_at(block.end, width, span)) } else { none }
    planned.append(damage_to(kind, block, next))
  }

  planned
}

fn block_at(start: Size, width: Positive, span: Span) -> Span {
  Span { start, end: start + min(width, span.end - start) }
}

fn damage_to_runs(
  kind: Kind,
  frames: [Span],
  longest_run: NonNegative,
  stride: Positive,
) -> List<Damage> {
  // A longer run has the same first byte, so it would only repeat a cut.
  longest = match kind {
    :flip_bit => 0
    :cut_tail => min(longest_run, 1)
    :zero_block | :repeat_block | :swap_blocks => longest_run
  }

  var planned = List<Damage>()
  for first in run_starts(frames, stride) {
    for length in 1..=min(longest, frames.size - first) {
      end = first + length
      next = if length <= frames.size - end {
        some(run_of(frames[end..end + length]))
      } else {
        none
      }

      planned.append(damage_to(kind, run_of(frames[first..end]), next))
    }
  }

  planned
}

// The indexes of the frames that the stride takes. Runs of every length start at the same ones, as
// far as they fit.
fn run_starts(frames: [Span], stride: Positive) -> List<Size> {
  var taken = List<Size>()
  for index, frame in frames {
    if taken.last() is some(previous) and frame.start - frames[previous].start < stride { continue }
    taken.push(index)
  }

  taken
}

fn run_of(frames: [Span]) -> Span {
  Span { start: frames[0].start, end: frames[frames.size - 1].end }
}

// `next` is what the block is swapped with, if anything.
fn damage_to(kind: Kind, block: Span, next: Span?) -> List<Damage> {
  match kind {
    :flip_bit => List.filled_by(8, bit => Damage.flip_bit(block.start, bit))
    :zero_block => [:zero_block(block)]
    :repeat_block => [:repeat_block(block)]
    :swap_blocks => if next is some(other) { [:swap_blocks(block, other)] } else { [] }
    :cut_tail => [:cut_tail(block.start)]
  }
}

// Orders the acts of one kind. No two have the same position.
fn position(damage: Damage) -> (Int, Int, Int, Int) {
  match damage {
    :flip_bit(offset, bit) => (offset, bit, 0, 0)
    :zero_block(block) | :repeat_block(block) => (block.start, block.end, 0, 0)
    :swap_blocks(first, second) => (first.start, first.end, second.start, second.end)
    :cut_tail(offset) => (offset, 0, 0, 0)
  }
}
