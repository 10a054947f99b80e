// The ways in which bytes can be damaged.

import ./span { Span }

pub table Kind | label: Str {
  flip_bit     | "flip a bit"
  zero_block   | "zero a block"
  repeat_block | "repeat a block"
  swap_blocks  | "swap blocks"
  cut_tail     | "cut the tail"
}

// Bit 0 is a byte's least significant.
pub type Bit = Int where 0 <= it <= 7

// One act of damage.
// - `repeat_block` inserts a second copy of the block after the first.
// - `swap_blocks` exchanges two blocks that don't overlap, and leaves any bytes between them there.
// - `cut_tail` removes the byte at `offset` and all that follow it.
pub type Damage =
  | flip_bit(offset: Size, bit: Bit)
  | zero_block(Span)
  | repeat_block(Span)
  | swap_blocks(first: Span, second: Span)
  | cut_tail(offset: Size)

pub Damage is Shown {
  fn text(self) -> Text {
    match self {
      :flip_bit(offset, bit) => "flip bit {bit} of byte {offset}"
      :zero_block(block) => "zero {block}"
      :repeat_block(block) => "repeat {block}"
      :swap_blocks(first, second) => "swap {first} with {second}"
      :cut_tail(offset) => "cut at {offset}"
    }
  }
}

pub fn Damage.kind(self) -> Kind {
  match self {
    :flip_bit(_, _) => :flip_bit
    :zero_block(_) => :zero_block
    :repeat_block(_) => :repeat_block
    :swap_blocks(_, _) => :swap_blocks
    :cut_tail(_) => :cut_tail
  }
}

// The bytes that this damage tests, which is where a map shows its outcome. For a cut, that's just
// the first byte removed, or else an early cut would hide the outcomes of all the later ones. Only
// a swap has two sites. For other damage, the second is empty.
pub fn Damage.sites(self) -> [Span; 2] {
  claim every byte: Int { (result[0].has(byte) or result[1].has(byte)) == @tests(byte) }

  nowhere = Span { start: 0, end: 0 }
  match self {
    :flip_bit(offset, _) | :cut_tail(offset) => [Span { start: offset, end: offset + 1 }, nowhere]
    :zero_block(block) | :repeat_block(block) => [block, nowhere]
    :swap_blocks(first, second) => [first, second]
  }
}

// The size of the smallest encoding that this damage fits.
pub fn Damage.size_needed(self) -> Int {
  match self {
    :flip_bit(offset, _) | :cut_tail(offset) => offset + 1
    :zero_block(block) | :repeat_block(block) => block.end
    :swap_blocks(first, second) => max(first.end, second.end)
  }
}

// Whether any byte of `span` is among those that this damage overwrites, repeats, swaps or removes.
pub fn Damage.hits(self, span: Span) -> Bool {
  if self is :cut_tail(offset) { return max(offset, span.start) < span.end }
  @sites().any(site => site.overlaps(span))
}

// Returns a damaged copy of `bytes`.
pub fn Damage.apply(self, bytes: [u8]) -> List<u8> {
  require @size_needed() <= bytes.size
  require if self is :swap_blocks(first, second) { first.is_apart_from(second) } else { true }
  claim result == @applied_to(bytes)

  match self {
    :flip_bit(offset, bit) => {
      var damaged = copy bytes
      damaged[offset] ^= u8(1) << bit
      damaged
    }
    :zero_block(block) => spliced(bytes, block, List.filled(block.size(), u8(0)))
    :repeat_block(block) => bytes[..block.end] + bytes[block.start..]
    :swap_blocks(first, second) => {
      (left, right) = if first.end <= second.start { (first, second) } else { (second, first) }
      gap = bytes[left.end..right.start]
      swapped = bytes[right.start..right.end] + gap + bytes[left.start..left.end]
      spliced(bytes, Span { start: left.start, end: right.end }, swapped)
    }
    :cut_tail(offset) => copy bytes[..offset]
  }
}

fn spliced(bytes: [u8], span: Span, replacement: [u8]) -> List<u8> {
  require span.end <= bytes.size

  bytes[..span.start] + replacement + bytes[span.end..]
}

pub spec fn Damage.changes(self, bytes: [u8]) -> Bool { @applied_to(bytes) != bytes }

// What `apply` returns. Damage that doesn't fit the bytes leaves them alone.
pub spec fn Damage.applied_to(self, bytes: [u8]) -> [u8] {
  match self {
    :flip_bit(offset, bit) if offset < bytes.size => {
      bytes[..offset] + [bytes[offset] ^ (u8(1) << bit)] + bytes[offset + 1..]
    }
    :zero_block(block) if block.end <= bytes.size => {
      bytes[..block.start] + bytes[block.start..block.end].map(_ => u8(0)) + bytes[block.end..]
    }
    :repeat_block(block) if block.end <= bytes.size => {
      bytes[..block.end] + bytes[block.start..block.end] + bytes[block.end..]
    }
    :swap_blocks(first, second) if first.end <= second.start and second.end <= bytes.size => {
      exchanged(bytes, first, second)
    }
    :swap_blocks(first, second) if second.end <= first.start and first.end <= bytes.size => {
      exchanged(bytes, second, first)
    }
    :cut_tail(offset) if offset < bytes.size => bytes[..offset]
    else => bytes
  }
}

spec fn exchanged(bytes: [u8], left: Span, right: Span) -> [u8] {
  require left.end <= right.start, right.end <= bytes.size

  bytes[..left.start]
    + bytes[right.start..right.end]
    + bytes[left.end..right.start]
    + bytes[left.start..left.end]
    + bytes[right.end..]
}

// Whether the byte is in one of this damage's `sites`.
pub spec fn Damage.tests(self, byte: Int) -> Bool {
  match self {
    :flip_bit(offset, _) | :cut_tail(offset) => byte == offset
    :zero_block(block) | :repeat_block(block) => block.start <= byte < block.end
    :swap_blocks(first, second) =>
      first.start <= byte < first.end or second.start <= byte < second.end
  }
}

// Whether this damage treats some of the span's bytes differently from the others.
pub spec fn Damage.splits(self, span: Span) -> Bool {
  match self {
    :flip_bit(offset, _) => span.start <= offset < span.end
    :zero_block(block) | :repeat_block(block) =>
      span.is_split_at(block.start) or span.is_split_at(block.end)
    :swap_blocks(first, second) => span.is_split_at(first.start)
      or span.is_split_at(first.end)
      or span.is_split_at(second.start)
      or span.is_split_at(second.end)
    :cut_tail(offset) => span.is_split_at(offset)
  }
}
