import ./alignment { align }
import ./reading { Reading }

// Each letter is a record, stored in one byte.
fn extra_loss(originals: Str, damage: Damage, returned: Str, has_spans: Bool = true) -> Size {
  var sample = Sample<u8> { encoding: originals.bytes, records: originals.bytes }
  if has_spans {
    sample.spans = List.filled_by(originals.size, at => Span { start: at, end: at + 1 })
  }

  extra_loss_of(sample, damage, returned)
}

fn extra_loss_of(sample: Sample<u8>, damage: Damage, returned: Str) -> Size {
  alignment = align(sample.records, Reading.of(copy returned.bytes))
  count_extra_loss(sample, damage, alignment.fates, alignment.counts())
}

expect extra_loss("abcd", :flip_bit(1, 0), "acd") == 0
expect extra_loss("abcd", :flip_bit(1, 0), "a") == 2
expect extra_loss("abcd", :flip_bit(1, 0), "abXd") == 1
expect extra_loss("abcd", :cut_tail(1), "a") == 0
expect extra_loss("abcd", :cut_tail(3), "") == 3

test "losing the one of several equal records that was hit is no extra loss" {
  damage = Damage.flip_bit(each(0..3), 0)
  expect extra_loss("aaa", damage, "aa") == 0
  expect extra_loss("aaa", damage, "a") == 1
}

test "the order of the records can rule that out" {
  first_two = Damage.zero_block(Span { start: 0, end: 2 })
  expect extra_loss("abab", first_two, "ab") == 0
  expect extra_loss("abab", first_two, "ba") == 1
  expect extra_loss("abca", first_two, "abc") == 1
}

test "the records that were hit needn't be neighbors" {
  spans = [0, 1, 2, 0, 3].map(start => Span { start, end: start + 1 })
  sample = Sample<u8> { encoding: "abca".bytes, records: "abcaa".bytes, spans }
  expect extra_loss_of(sample, :flip_bit(0, 0), "abc") == 1
}

test "without spans, every record after the first is extra" {
  expect extra_loss("abcd", :flip_bit(1, 0), each("abcd", "acd"), has_spans: false) == 0
  expect extra_loss("abcd", :cut_tail(1), "a", has_spans: false) == 2
}
