// Chooses the damage that a survey tries.

import ./damage { Damage, Kind }
import ./frames { find_frames, split_none }
import ./numbers { NonNegative, Positive }
import ./span { Span }

// - `span`: the part of the encoding to test, or none for all of it. Blocks are counted from its
//   start, and the last may be short.
// - `stride`: to save time, test only bytes, blocks and runs that start at least this many bytes
//   apart.
// - `more_block_sizes`: each is used as `block_size` is.
// - `longest_run`: the most frames that are damaged as one block. With 0, no damage is made from
//   frames.
pub data Plan {
  kinds: List<Kind> = copy Kind.all,
  block_size: Positive = 16,
  span: Span? = none,
  stride: Positive = 1,
  more_block_sizes: List<Positive> = [],
  longest_run: NonNegative = 1,
}

// Lists the damage for an encoding of `size` bytes whose records have these spans, by kind and then
// by position, each act once.
pub fn planned_damage(plan: Plan, size: Size, spans: [Span]) -> List<Damage> {
  claim every damage: Damage {
    result.has(damage) == any kind in plan.kinds {
      plan.is_on_grid(kind, plan.range(size), damage)
        or plan.is_of_run(kind, find_frames(spans, plan.range(size)), damage)
    }
  }

  claim every at, damage in result { not result[..at].has(damage) }

  span = plan.range(size)
  frames = find_frames(spans, span)
  var planned = List<Damage>()
  for kind in Kind.all {
    if not plan.kinds.has(kind) { continue }
    planned.append(damage_on_grids(plan, kind, span))
    planned.append(damage_to_runs(plan, kind, frames))
  }

  in_order(planned)
}

fn Plan.range(self, size: Size) -> Span { @span else Span { start: 0, end: size } }

fn damage_on_grids(plan: Plan, kind: Kind, span: Span) -> List<Damage> {
  claim every damage: Damage { result.has(damage) == plan.is_on_grid(kind, span, damage) }

  widths(plan, kind).flat_map(width => damage_on_grid(kind, span, width, plan.stride))
}

// The sizes of the blocks that get this kind of damage, each once.
fn widths(plan: Plan, kind: Kind) -> List<Positive> {
  claim every width: Positive { result.has(width) == plan.has_width(kind, width) }

  if kind is :flip_bit | :cut_tail { return [1] }
  var sizes = plan.more_block_sizes + [plan.block_size]
  sizes.sort()
  sizes.dedup()
  sizes
}

fn damage_on_grid(kind: Kind, span: Span, width: Positive, stride: Positive) -> List<Damage> {
  var planned = List<Damage>()
  for index in 0..span.size().ceil_div(width) by stride.ceil_div(width) {
    block = block_at(span.start + index * width, width, span)
    next = if block.end < span.end { some(block_at(block.end, width, span)) } else { none }
    planned.append(damage_to(kind, block, next))
  }

  planned
}

fn block_at(start: Size, width: Positive, span: Span) -> Span {
  Span { start, end: start + min(width, span.end - start) }
}

fn damage_to_runs(plan: Plan, kind: Kind, frames: [Span]) -> List<Damage> {
  claim every damage: Damage { result.has(damage) == plan.is_of_run(kind, frames, damage) }

  claim every span: Span {
    if split_none(frames, [span]) {
      every damage in result { not damage.splits(span) }
    }
  }

  longest = longest_for(kind, plan.longest_run)
  run_starts(frames, plan.stride).flat_map(first => damage_from(kind, frames, first, longest))
}

// The damage to the runs that start with the frame at `first`.
fn damage_from(kind: Kind, frames: [Span], first: Size, longest: NonNegative) -> List<Damage> {
  claim every damage: Damage {
    result.has(damage) == is_from(kind, frames, first, longest, damage)
  }

  var planned = List<Damage>()
  for length in 1..min(longest, frames.size - first) + 1 {
    invariant every damage: Damage {
      planned.has(damage) == is_from(kind, frames, first, length - 1, damage)
    }

    planned.append(damage_to_run(kind, frames, first, length))
  }

  planned
}

// A longer run has the same first byte, so it would only repeat a cut.
fn longest_for(kind: Kind, longest_run: NonNegative) -> NonNegative {
  match kind {
    :flip_bit => 0
    :cut_tail => min(longest_run, 1)
    :zero_block | :repeat_block | :swap_blocks => longest_run
  }
}

fn damage_to_run(kind: Kind, frames: [Span], first: Size, length: Positive) -> List<Damage> {
  end = first + length
  next = if length <= frames.size - end { some(run_of(frames[end..end + length])) } else { none }
  damage_to(kind, run_of(frames[first..end]), next)
}

// The indexes of the frames that the stride takes. Runs of every length start at the same ones, as
// far as they fit.
fn run_starts(frames: [Span], stride: Positive) -> List<Size> {
  var taken = List<Size>()
  for index, frame in frames {
    if taken.last() is some(previous) and frame.start - frames[previous].start < stride { continue }
    taken.push(index)
  }

  taken
}

fn run_of(frames: [Span]) -> Span {
  Span { start: frames[0].start, end: frames[frames.size - 1].end }
}

// `next` is what the block is swapped with, if anything.
fn damage_to(kind: Kind, block: Span, next: Span?) -> List<Damage> {
  match kind {
    :flip_bit => List.filled_by(8, bit => Damage.flip_bit(block.start, bit))
    :zero_block => [:zero_block(block)]
    :repeat_block => [:repeat_block(block)]
    :swap_blocks => if next is some(other) { [:swap_blocks(block, other)] } else { [] }
    :cut_tail => [:cut_tail(block.start)]
  }
}

fn in_order(take planned: List<Damage>) -> List<Damage> {
  claim every damage: Damage { result.has(damage) == (old planned).has(damage) }
  claim every at, damage in result {
    every earlier in 0..at { position(result[earlier]) < position(damage) }
  }

  planned.sort_by(damage => position(damage))
  planned.dedup()
  planned
}

// No two acts have the same position.
fn position(damage: Damage) -> (Int, Int, Int, Int, Int) {
  kind = Int(damage.kind())
  match damage {
    :flip_bit(offset, bit) => (kind, offset, bit, 0, 0)
    :zero_block(block) | :repeat_block(block) => (kind, block.start, block.end, 0, 0)
    :swap_blocks(first, second) => (kind, first.start, first.end, second.start, second.end)
    :cut_tail(offset) => (kind, offset, 0, 0, 0)
  }
}

// These four say where a plan's damage comes from, so that the lemmas below can compare plans. They
// call the code that lays it out, which plan.tests checks against a plain model.
spec fn Plan.has_width(self, kind: Kind, width: Int) -> Bool {
  if kind is :flip_bit | :cut_tail { return width == 1 }
  width == @block_size or any size in @more_block_sizes { size == width }
}

spec fn Plan.is_on_grid(self, kind: Kind, span: Span, damage: Damage) -> Bool {
  any width: Positive {
    @has_width(kind, width) and damage_on_grid(kind, span, width, @stride).has(damage)
  }
}

spec fn Plan.is_of_run(self, kind: Kind, frames: [Span], damage: Damage) -> Bool {
  require frames.size <= 1 << 48

  any first in run_starts(frames, @stride) {
    is_from(kind, frames, first, longest_for(kind, @longest_run), damage)
  }
}

spec fn is_from(kind: Kind, frames: [Span], first: Size, longest: Int, damage: Damage) -> Bool {
  require frames.size <= 1 << 48

  any length in 1..=longest {
    first + length <= frames.size and damage_to_run(kind, frames, first, length).has(damage)
  }
}
