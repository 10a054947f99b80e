// Finds the ranges of bytes that can be moved without splitting a record.

import ./span { Span }

// Lists the frames that lie wholly inside `range`, in byte order. Spans that share a byte, directly
// or through others, make one frame.
pub fn find_frames(spans: [Span], range: Span) -> List<Span> {
  claim split_none(result, spans)

  joined(spans).filter(frame => range.start <= frame.start and frame.end <= range.end)
}

fn joined(spans: [Span]) -> List<Span> {
  claim split_none(result, spans)

  sorted = spans.filter(span => span.size() > 0).sorted_by(span => span.start)
  var frames = List<Span>()
  for done, span in sorted {
    invariant split_none(frames, sorted[..done])
    invariant every at in 0..frames.size {
      every later in sorted[done..] {
        frames[at].start <= later.start and (at == frames.size - 1 or frames[at].end <= later.start)
      }
    }

    invariant every earlier in sorted[..done] {
      frames.size > 0 and earlier.end <= frames[frames.size - 1].end
    }

    if edit frames.last() is some(frame) and span.start < frame.end {
      frame.end = max(frame.end, span.end)
    } else {
      frames.push(span)
    }
  }

  frames
}

// No frame starts or ends in the middle of a span.
pub spec fn split_none(frames: [Span], spans: [Span]) -> Bool {
  every frame in frames {
    every span in spans {
      not span.is_split_at(frame.start) and not span.is_split_at(frame.end)
    }
  }
}
