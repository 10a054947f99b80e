// Finds the ranges of bytes that can be moved without splitting a record.

import ./span { Span }

// Lists the frames that lie wholly inside `range`, in byte order. Spans that share a byte, directly
// or through others, make one frame.
pub fn find_frames(spans: [Span], range: Span) -> List<Span> {
  joined(spans).filter(frame => range.start <= frame.start and frame.end <= range.end)
}

fn joined(spans: [Span]) -> List<Span> {
  var frames = List<Span>()
  for span in spans.filter(span => span.size() > 0).sorted_by(span => span.start) {
    if edit frames.last() is some(frame) and span.start < frame.end {
      frame.end = max(frame.end, span.end)
    } else {
      frames.push(span)
    }
  }

  frames
}
