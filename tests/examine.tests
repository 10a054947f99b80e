import damagemap { Counts, Damage, Problem, Sample, Span, Trial, examine }
import sim
import ./formats { checked, raw, read_raw, read_skipping, read_until_error }
import ./helpers { span }

test "an examination shows what the reader said, and what became of each record" {
  damage = Damage.flip_bit(2, 0)
  found = examine(checked("abc"), read_until_error, damage) else panic("the bytes changed")
  expect found.reading.records == ['a'] and found.reading.errors == ["bad record"]
  expect found.alignment.fates == [:intact(0), :lost, :lost]

  counts = Counts { intact: 1, altered: 0, lost: 2, invented: 0, moved: 0 }
  expect found.trial == Trial { damage, outcome: :extra_loss, counts, extra_loss: 1 }
}

test "a lost record that wasn't hit is extra, even if an equal one that was hit came back" {
  // This hits a, b and c. The reader gives a and b, and stops, so it's the last a that's lost.
  damage = Damage.repeat_block(Span { start: 0, end: 5 })
  found = examine(checked("abca"), read_until_error, damage) else panic("the bytes changed")
  expect found.reading.records == ['a', 'b']
  expect found.trial.outcome == :extra_loss and found.trial.extra_loss == 1
}

test "a repeat among look-alikes moves no record" {
  size = each(1024, 2000)
  sample = raw(List.filled_by(size, at => u8(at * at % 1009 % 4)))
  found = examine(sample, read_raw, :repeat_block(span(0, 512))) else panic("the bytes changed")
  expect found.trial.outcome == :silent_corruption
  expect found.trial.counts == Counts { intact: size, altered: 0, lost: 0, invented: 512, moved: 0 }
  expect found.alignment.invented == List.filled_by(512, at => 512 + at)
}

test "damage that changes nothing is no trial" {
  block = Span { start: 0, end: 2 }
  expect examine(raw("\0\0a"), read_raw, :zero_block(block)) is none
  expect examine(raw("abab"), read_raw, :swap_blocks(block, span(2, 4))) is none
  expect examine(raw("aaa"), read_raw, :swap_blocks(block, span(2, 3))) is none
}

test "a reader that panics has crashed, and lost everything" {
  sim.allow_panics(1)
  found =
    examine(raw("ab"), bytes => read_raw(bytes[..2]), :cut_tail(1)) else panic("the bytes changed")
  expect found.trial.outcome == :crashed and found.trial.counts.lost == 2
}

data DiskFull {}

test "a reader's own failure is passed on, and isn't taken for noticing the damage" {
  expect examine(raw("ab"), bytes => {
    if bytes.size < 2 { fail DiskFull {} }
    read_raw(bytes)
  }, :cut_tail(1)) fails DiskFull {}
}

test "the undamaged encoding has to give exactly the records" {
  (records, index) = each(("a", 1), ("aX", 1), ("abc", 2), ("ba", 0))
  sample = Sample { ..raw("ab"), records: records.bytes }
  expect examine(sample, read_raw, :cut_tail(0)) fails Problem.valid_encoding_misread(index)
}

test "the undamaged encoding has to be read with no error or crash" {
  expect examine(raw("ab"), read_skipping, :cut_tail(0)) fails Problem.valid_encoding_refused(
    "bad record"
  )

  sim.allow_panics(1)
  expect examine(
    raw("a"),
    bytes => read_raw(bytes[..2]),
    :cut_tail(0),
  ) fails Problem.valid_encoding_refused("the work panicked")
}

test "spans and damage have to fit the sample" {
  too_few = Sample { ..raw("ab"), spans: [Span { start: 0, end: 2 }] }
  expect examine(too_few, read_raw, :cut_tail(0)) fails Problem.wrong_span_count(1, 2)

  too_long = Sample { ..raw("a"), spans: [Span { start: 0, end: 2 }] }
  expect examine(too_long, read_raw, :cut_tail(0)) fails Problem.outside_encoding(2, 1)
  expect examine(raw("a"), read_raw, :cut_tail(1)) fails Problem.outside_encoding(2, 1)
}

test "damage at the largest offset is refused, and doesn't overflow" {
  damage = Damage.cut_tail(Size.largest())
  expect examine(raw("a"), read_raw, damage) fails Problem.outside_encoding(_, 1)
}
