// The ways in which bytes can be damaged.

import ./span { Span }

pub table Kind | label: Str {
  flip_bit     | "flip a bit"
  zero_block   | "zero a block"
  repeat_block | "repeat a block"
  swap_blocks  | "swap blocks"
  cut_tail     | "cut the tail"
}

// Bit 0 is a byte's least significant.
pub type Bit = Int where 0 <= it <= 7

// One act of damage.
// - `repeat_block` inserts a second copy of the block after the first.
// - `swap_blocks` exchanges a block with the `next_size` bytes that follow it.
// - `cut_tail` removes the byte at `offset` and all that follow it.
pub type Damage =
  | flip_bit(offset: Size, bit: Bit)
  | zero_block(Span)
  | repeat_block(Span)
  | swap_blocks(first: Span, next_size: Size)
  | cut_tail(offset: Size)

pub Damage is Shown {
  fn text(self) -> Text {
    match self {
      :flip_bit(offset, bit) => "flip bit {bit} of byte {offset}"
      :zero_block(block) => "zero {block}"
      :repeat_block(block) => "repeat {block}"
      :swap_blocks(first, next_size) => "swap {first} with {first.end}..{first.end + next_size}"
      :cut_tail(offset) => "cut at {offset}"
    }
  }
}

pub fn Damage.kind(self) -> Kind {
  match self {
    :flip_bit(_, _) => :flip_bit
    :zero_block(_) => :zero_block
    :repeat_block(_) => :repeat_block
    :swap_blocks(_, _) => :swap_blocks
    :cut_tail(_) => :cut_tail
  }
}

// The bytes that this damage tests, which is where a map shows its outcome. For a cut, that's just
// the first byte removed, or else an early cut would hide the outcomes of all the later ones.
pub fn Damage.site(self) -> Span {
  claim every byte: Int { (result.start <= byte < result.end) == @tests(byte) }

  start = match self {
    :flip_bit(offset, _) | :cut_tail(offset) => offset
    :zero_block(block) | :repeat_block(block) | :swap_blocks(block, _) => block.start
  }

  Span { start, end: @size_needed() }
}

// The size of the smallest encoding that this damage fits.
pub fn Damage.size_needed(self) -> Int {
  match self {
    :flip_bit(offset, _) | :cut_tail(offset) => offset + 1
    :zero_block(block) | :repeat_block(block) => block.end
    :swap_blocks(first, next_size) => first.end + next_size
  }
}

// Whether any byte of `span` is among those that this damage overwrites, repeats, swaps or removes.
pub fn Damage.hits(self, span: Span) -> Bool {
  if self is :cut_tail(offset) { return max(offset, span.start) < span.end }
  @site().overlaps(span)
}

// Returns a damaged copy of `bytes`.
pub fn Damage.apply(self, bytes: [u8]) -> List<u8> {
  require @size_needed() <= bytes.size
  claim result == @applied_to(bytes)

  match self {
    :flip_bit(offset, bit) => {
      var damaged = copy bytes
      damaged[offset] ^= u8(1) << bit
      damaged
    }
    :zero_block(block) => spliced(bytes, block, List.filled(block.size(), u8(0)))
    :repeat_block(block) => bytes[..block.end] + bytes[block.start..]
    :swap_blocks(first, _) => {
      both = @site()
      spliced(bytes, both, bytes[first.end..both.end] + bytes[first.start..first.end])
    }
    :cut_tail(offset) => copy bytes[..offset]
  }
}

fn spliced(bytes: [u8], span: Span, replacement: [u8]) -> List<u8> {
  require span.end <= bytes.size

  bytes[..span.start] + replacement + bytes[span.end..]
}

pub spec fn Damage.changes(self, bytes: [u8]) -> Bool { @applied_to(bytes) != bytes }

// What `apply` returns. Damage that doesn't fit the bytes leaves them alone.
pub spec fn Damage.applied_to(self, bytes: [u8]) -> [u8] {
  match self {
    :flip_bit(offset, bit) if offset < bytes.size => {
      bytes[..offset] + [bytes[offset] ^ (u8(1) << bit)] + bytes[offset + 1..]
    }
    :zero_block(block) if block.end <= bytes.size => {
      bytes[..block.start] + bytes[block.start..block.end].map(_ => u8(0)) + bytes[block.end..]
    }
    :repeat_block(block) if block.end <= bytes.size => {
      bytes[..block.end] + bytes[block.start..block.end] + bytes[block.end..]
    }
    :swap_blocks(first, next_size) if first.end + next_size <= bytes.size => {
      end = first.end + next_size
      bytes[..first.start] + bytes[first.end..end] + bytes[first.start..first.end] + bytes[end..]
    }
    :cut_tail(offset) if offset < bytes.size => bytes[..offset]
    else => bytes
  }
}

// Whether the byte is in this damage's `site`.
pub spec fn Damage.tests(self, byte: Int) -> Bool {
  match self {
    :flip_bit(offset, _) | :cut_tail(offset) => byte == offset
    :zero_block(block) | :repeat_block(block) => block.start <= byte < block.end
    :swap_blocks(first, next_size) => first.start <= byte < first.end + next_size
  }
}
