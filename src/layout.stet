// Finds where damage can go: on the blocks of a grid, or on runs of frames.

import ./damage { Damage, Kind }
import ./numbers { NonNegative, Positive }
import ./span { Span }

// A block to damage. `next` is what it's swapped with, if anything.
pub data Target { block: Span, next: Span? }

pub fn Target.acts(self, kind: Kind) -> List<Damage> {
  match kind {
    :flip_bit => List.filled_by(8, bit => Damage.flip_bit(@block.start, bit))
    :zero_block => [:zero_block(@block)]
    :repeat_block => [:repeat_block(@block)]
    :swap_blocks => if @next is some(other) { [:swap_blocks(@block, other)] } else { [] }
    :cut_tail => [:cut_tail(@block.start)]
  }
}

// Cuts `span` into blocks of `width` bytes, and lists those that the stride takes.
pub fn grid_targets(span: Span, width: Positive, stride: Positive) -> List<Target> {
  var targets = List<Target>()
  for index in 0..span.size().ceil_div(width) by stride.ceil_div(width) {
    block = block_at(span.start + index * width, width, span)
    next = if block.end < span.end { some(block_at(block.end, width, span)) } else { none }
    targets.push(Target { block, next })
  }

  targets
}

fn block_at(start: Size, width: Positive, span: Span) -> Span {
  Span { start, end: start + min(width, span.end - start) }
}

// Lists the runs of up to `longest` frames that the stride takes.
pub fn run_targets(frames: [Span], longest: NonNegative, stride: Positive) -> List<Target> {
  claim every target: Target {
    result.has(target) == is_run_target(frames, longest, stride, target)
  }

  run_starts(frames, stride).flat_map(first => {
    List.filled_by(min(longest, frames.size - first), at => run_at(frames, first, at + 1))
  })
}

// The indexes of the frames that the stride takes. Runs of every length start at the same ones, as
// far as they fit.
fn run_starts(frames: [Span], stride: Positive) -> List<Size> {
  var taken = List<Size>()
  for index, frame in frames {
    if taken.last() is some(previous) and frame.start - frames[previous].start < stride { continue }
    taken.push(index)
  }

  taken
}

// The run of `length` frames that starts with the one at `first`.
fn run_at(frames: [Span], first: Size, length: Positive) -> Target {
  end = first + length
  next = if length <= frames.size - end { some(bytes_of(frames[end..end + length])) } else { none }
  Target { block: bytes_of(frames[first..end]), next }
}

fn bytes_of(run: [Span]) -> Span { Span { start: run[0].start, end: run[run.size - 1].end } }

pub spec fn is_run_target(frames: [Span], longest: Int, stride: Positive, target: Target) -> Bool {
  require fits_in_code(frames)

  any first in run_starts(frames, stride) {
    any length in 1..=longest {
      is_run(target.block, frames, first, length) and match target.next {
        some(next) => is_run(next, frames, first + length, length)
        none => first + 2 * length > frames.size
      }
    }
  }
}

spec fn is_run(block: Span, frames: [Span], first: Int, length: Int) -> Bool {
  0 <= first < first + length <= frames.size
    and block.start == frames[first].start
    and block.end == frames[first + length - 1].end
}

// A spec function's lists can have any size, but it can only pass ordinary code one that a program
// could hold. So this is true of every real list, and is no limit on a plan.
pub spec fn fits_in_code(frames: [Span]) -> Bool { frames.size <= 1 << 48 }
