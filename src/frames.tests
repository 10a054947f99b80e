import ../tests/helpers { span }

const everything = span(0, 12)

expect find_frames([], everything) == []
expect find_frames([span(3, 3)], everything) == []
expect find_frames([span(2, 4), span(0, 2)], everything) == [span(0, 2), span(2, 4)]
expect find_frames([span(0, 9), span(1, 2), span(5, 6)], everything) == [span(0, 9)]

test "a frame that reaches outside the range is left out, with all of its spans" {
  spans = [span(8, 12), span(0, 3), span(2, 5), span(4, 6), span(7, 7)]
  expect find_frames(spans, everything) == [span(0, 6), span(8, 12)]
  expect find_frames(spans, span(1, 12)) == [span(8, 12)]
  expect find_frames(spans, span(0, 11)) == [span(0, 6)]
}

// Walks the bytes. One is in the same frame as the byte before it if some span has them both.
pub fn plain_frames(spans: [Span], range: Span) -> List<Span> {
  var frames = List<Span>()
  for byte in 0..(spans.map(one => one.end).max() else 0) {
    if spans.any(one => one.has(byte - 1) and one.has(byte)) {
      frames[frames.size - 1].end += 1
    } else if spans.any(one => one.has(byte)) {
      frames.push(span(byte, byte + 1))
    }
  }

  frames.filter(frame => range.has(frame.start) and range.has(frame.end - 1))
}

test "any three small spans make the frames that a walk of the bytes does" {
  range = span(each(0, 1), each(4, 5))
  all = [0, 1, 2, 3, 4, 5].flat_map(start => List.filled_by(6 - start, n => span(start, start + n)))
  for a in all {
    for b in all {
      for c in all {
        expect find_frames([a, b, c], range) == plain_frames([a, b, c], range)
      }
    }
  }
}
