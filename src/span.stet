// A range of bytes, from `start` up to but not including `end`.
pub data Span { start: Size, end: Size } where start <= end

pub Span is Shown {
  fn text(self) -> Text { "{@start}..{@end}" }
}

pub fn Span.size(self) -> Size { @end - @start }

pub fn Span.has(self, offset: Int) -> Bool { @start <= offset < @end }

// Whether some byte is in both.
pub fn Span.overlaps(self, other: Span) -> Bool { max(@start, other.start) < min(@end, other.end) }

// Whether one ends before the other starts, or just where it does.
pub fn Span.is_apart_from(self, other: Span) -> Bool { @end <= other.start or other.end <= @start }

// Whether the span has bytes on both sides of this boundary.
pub spec fn Span.is_split_at(self, boundary: Int) -> Bool { @start < boundary < @end }
