// Real readers whose wrong records equal true ones, and which of them get the blame.

import damagemap { Damage, Examination, Plan, Reading, Sample, examine, survey }
import ./formats { spanned }
import ./helpers { span }

// Warns about a byte that equals the one before it, and stops there.
fn read_until_repeat(bytes: [u8]) -> Reading<u8> {
  var reading = Reading<u8>()
  for at, byte in bytes {
    if bytes.get(at - 1) == byte {
      reading.add_suspect(byte, "repeated")
      break
    }

    reading.add(byte)
  }

  reading
}

fn examine_until_repeat(records: [u8], damage: Damage) -> Examination<u8> {
  examine(spanned(records), read_until_repeat, damage) else panic("the bytes changed")
}

test "a record that's zeroed with no warning is silent corruption, though the reader stops early" {
  found = examine_until_repeat([5, 0, 7], :zero_block(span(0, 1)))
  expect found.trial.outcome == :silent_corruption and found.trial.extra_loss == 1
  expect found.alignment.fates == [:altered(0), :intact(1), :lost]

  map = survey(spanned([5, 0, 7]), read_until_repeat, Plan { kinds: [:zero_block], block_size: 1 })
  expect map.excluded == [:zero_block(span(1, 2))]
  expect map.trials.size == 2 and map.trials[0] == found.trial
  expect map.trials[1].damage == :zero_block(span(2, 3))
  expect map.trials[1].outcome == :flagged_corruption
}

test "of two equal records, the one that isn't in its own place is the wrong one" {
  first = examine_until_repeat([2, 3, 9, 20], :flip_bit(0, 0))
  expect first.reading.records == [3, 3]
  expect first.trial.outcome == :silent_corruption and first.trial.extra_loss == 2
  expect first.alignment.fates == [:altered(0), :intact(1), :lost, :lost]

  second = examine_until_repeat([2, 3, 9, 20], :flip_bit(1, 0))
  expect second.reading.records == [2, 2] and second.trial.outcome == :flagged_corruption
}

// Each id is followed by its complement, and gets a warning if that's wrong.
fn read_ids(bytes: [u8], sorts: Bool) -> Reading<u8> {
  var ids = bytes.chunks(2).map(pair => (pair[0], pair[1] == ~pair[0])), reading = Reading<u8>()
  if sorts { ids.sort() }
  for (id, is_sound) in ids {
    if is_sound { reading.add(id) } else { reading.add_suspect(id, "bad id") }
  }

  reading
}

test "sorting the records can bring a false charge, as README.md warns" {
  sample = Sample<u8> { encoding: [4, 251, 7, 248, 6, 249, 5, 250], records: [4, 7, 6, 5] }
  map = survey(sample, bytes => read_ids(bytes, false), Plan { kinds: [:flip_bit] })
  expect map.trials.size == 64 and map.count(:silent_corruption) == 0

  sorted = Sample { ..sample, records: [4, 5, 6, 7] }
  found =
    examine(sorted, bytes => read_ids(bytes, true), :flip_bit(2, 0)) else panic("the bytes changed")
  expect found.reading.records == [4, 5, 6, 6]
  expect found.reading.is_suspect(2) and not found.reading.is_suspect(3)
  expect found.trial.outcome == :silent_corruption
}
