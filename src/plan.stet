// Chooses the damage that a survey tries.

import ./damage { Damage, Kind }
import ./frames { find_frames }
import ./layout { Target, fits_in_code, grid_targets, is_run_target, run_targets }
import ./numbers { NonNegative, Positive }
import ./span { Span }

// - `span`: the part of the encoding to test, or none for all of it. Blocks are counted from its
//   start, and the last may be short.
// - `stride`: to save time, test only bytes, blocks and runs that start at least this many bytes
//   apart.
// - `more_block_sizes`: each is used as `block_size` is.
// - `longest_run`: the most frames that are damaged as one block. With 0, no damage is made from
//   frames.
pub data Plan {
  kinds: List<Kind> = copy Kind.all,
  block_size: Positive = 16,
  span: Span? = none,
  stride: Positive = 1,
  more_block_sizes: List<Positive> = [],
  longest_run: NonNegative = 1,
}

// Lists the damage for an encoding of `size` bytes whose records have these spans, by kind and then
// by position, each act once.
pub fn planned_damage(plan: Plan, size: Size, spans: [Span]) -> List<Damage> {
  claim every damage: Damage {
    result.has(damage) == any kind in plan.kinds {
      plan.calls_for(kind, plan.range(size), find_frames(spans, plan.range(size)), damage)
    }
  }

  claim every at, damage in result { not result[..at].has(damage) }

  span = plan.range(size)
  frames = find_frames(spans, span)
  var planned = List<Damage>()
  for kind in Kind.all {
    if plan.kinds.has(kind) { planned.append(acts_of_kind(plan, kind, span, frames)) }
  }

  in_order(planned)
}

fn Plan.range(self, size: Size) -> Span { @span else Span { start: 0, end: size } }

fn acts_of_kind(plan: Plan, kind: Kind, span: Span, frames: [Span]) -> List<Damage> {
  claim every damage: Damage {
    result.has(damage) == plan.calls_for(kind, span, frames, damage)
  }

  targets_for(plan, kind, span, frames).flat_map(target => target.acts(kind))
}

// Where this kind of damage goes: on the grid of each block size, and on runs of frames.
fn targets_for(plan: Plan, kind: Kind, span: Span, frames: [Span]) -> List<Target> {
  claim every target: Target {
    result.has(target) == plan.aims_at(kind, span, frames, target)
  }

  widths(plan, kind).flat_map(width => grid_targets(span, width, plan.stride))
    + run_targets(frames, longest_for(kind, plan.longest_run), plan.stride)
}

// The sizes of the blocks that get this kind of damage, each once.
fn widths(plan: Plan, kind: Kind) -> List<Positive> {
  claim every width: Positive { result.has(width) == plan.has_width(kind, width) }

  if kind is :flip_bit | :cut_tail { return [1] }
  var sizes = plan.more_block_sizes + [plan.block_size]
  sizes.sort()
  sizes.dedup()
  sizes
}

// A longer run has the same first byte, so it would only repeat a cut.
fn longest_for(kind: Kind, longest_run: NonNegative) -> NonNegative {
  match kind {
    :flip_bit => 0
    :cut_tail => min(longest_run, 1)
    :zero_block | :repeat_block | :swap_blocks => longest_run
  }
}

fn in_order(take planned: List<Damage>) -> List<Damage> {
  claim every damage: Damage { result.has(damage) == (old planned).has(damage) }
  claim every at, damage in result {
    every earlier in 0..at { position(result[earlier]) < position(damage) }
  }

  planned.sort_by(damage => position(damage))
  planned.dedup()
  planned
}

// No two acts have the same position.
fn position(damage: Damage) -> (Int, Int, Int, Int, Int) {
  kind = Int(damage.kind())
  match damage {
    :flip_bit(offset, bit) => (kind, offset, bit, 0, 0)
    :zero_block(block) | :repeat_block(block) => (kind, block.start, block.end, 0, 0)
    :swap_blocks(first, second) => (kind, first.start, first.end, second.start, second.end)
    :cut_tail(offset) => (kind, offset, 0, 0, 0)
  }
}

// These three say where a plan's damage comes from, so that the lemmas in proved.stet can compare
// plans. They call the code that lays it out, which plan.tests checks against a plain model.
spec fn Plan.calls_for(self, kind: Kind, span: Span, frames: [Span], damage: Damage) -> Bool {
  require fits_in_code(frames)

  any target: Target {
    @aims_at(kind, span, frames, target) and target.acts(kind).has(damage)
  }
}

spec fn Plan.aims_at(self, kind: Kind, span: Span, frames: [Span], target: Target) -> Bool {
  require fits_in_code(frames)

  is_run_target(frames, longest_for(kind, @longest_run), @stride, target) or any width: Positive {
    @has_width(kind, width) and grid_targets(span, width, @stride).has(target)
  }
}

spec fn Plan.has_width(self, kind: Kind, width: Int) -> Bool {
  if kind is :flip_bit | :cut_tail { return width == 1 }
  width == @block_size or any size in @more_block_sizes { size == width }
}
