import damagemap { Counts, Damage, Reading, Sample, Span, Trial, examine }
import sim
import ./formats { checked, raw, read_raw, read_until_error, spanned }
import ./helpers { span }

test "an examination shows what the reader said, and what became of each record" {
  damage = Damage.flip_bit(2, 0)
  found = examine(checked("abc"), read_until_error, damage) else panic("the bytes changed")
  expect found.reading.records == ['a'] and found.reading.errors == ["bad record"]
  expect found.alignment.fates == [:intact(0), :lost, :lost]

  counts = Counts { intact: 1, altered: 0, lost: 2, invented: 0, moved: 0 }
  expect found.trial == Trial { damage, outcome: :extra_loss, counts, extra_loss: 1 }
}

test "a lost record that wasn't hit is extra, even if an equal one that was hit came back" {
  // This hits a, b and c. The reader gives a and b, and stops, so it's the last a that's lost.
  damage = Damage.repeat_block(Span { start: 0, end: 5 })
  found = examine(checked("abca"), read_until_error, damage) else panic("the bytes changed")
  expect found.reading.records == ['a', 'b']
  expect found.trial.outcome == :extra_loss and found.trial.extra_loss == 1
}

test "a repeat among look-alikes moves no record" {
  size = each(1024, 2000)
  sample = raw(List.filled_by(size, at => u8(at * at % 1009 % 4)))
  found = examine(sample, read_raw, :repeat_block(span(0, 512))) else panic("the bytes changed")
  expect found.trial.outcome == :silent_corruption
  expect found.trial.counts == Counts { intact: size, altered: 0, lost: 0, invented: 512, moved: 0 }
  expect found.alignment.invented == List.filled_by(512, at => 512 + at)
}

test "damage that changes nothing is no trial" {
  block = Span { start: 0, end: 2 }
  expect examine(raw("\0\0a"), read_raw, :zero_block(block)) is none
  expect examine(raw("abab"), read_raw, :swap_blocks(block, span(2, 4))) is none
  expect examine(raw("aaa"), read_raw, :swap_blocks(block, span(2, 3))) is none
}

test "a reader that panics has crashed, and lost everything" {
  sim.allow_panics(1)
  found =
    examine(raw("ab"), bytes => read_raw(bytes[..2]), :cut_tail(1)) else panic("the bytes changed")
  expect found.trial.outcome == :crashed and found.trial.counts.lost == 2
}

test "a crash is shown as a reading with no records and one error" {
  sim.allow_panics(1)
  found = examine(spanned([1, 2, 3]), bytes => read_raw(bytes[..3]), :cut_tail(2))
    else panic("the bytes changed")
  expect found.trial.outcome == :crashed
  expect found.trial.counts.lost == 3 and found.trial.extra_loss == 2
  expect found.reading.records == [] and found.reading.errors == ["the work panicked"]
}

fn read_bits(bytes: [u8]) -> Reading<u64> {
  Reading.of(bytes.chunks(8).filter_map(chunk => chunk.le64(0)))
}

test "a float's bits tell 0.0 from -0.0" {
  zero = F64(0).bits()
  sample = Sample<u64> { encoding: zero.le_bytes(), records: [zero] }
  found = examine(sample, read_bits, :flip_bit(7, 7)) else panic("the bytes changed")
  expect found.reading.records == [(-0.0).bits()]
  expect found.trial.outcome == :silent_corruption and found.trial.counts.altered == 1
}
