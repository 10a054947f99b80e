// Real readers whose wrong records equal true ones, and which of them get the blame.

import damagemap { Damage, Examination, Plan, Reading, examine, survey }
import ./formats { span, spanned }

// Warns about a byte that equals the one before it, and stops there.
fn read_until_repeat(bytes: [u8]) -> Reading<u8> {
  var reading = Reading<u8>()
  for at, byte in bytes {
    if bytes.get(at - 1) == byte {
      reading.add_suspect(byte, "repeated")
      break
    }

    reading.add(byte)
  }

  reading
}

fn examine_until_repeat(records: [u8], damage: Damage) -> Examination<u8> {
  examine(spanned(records), read_until_repeat, damage) else panic("the bytes changed")
}

test "a record that's zeroed with no warning is silent corruption, though the reader stops early" {
  found = examine_until_repeat([5, 0, 7], :zero_block(span(0, 1)))
  expect found.trial.outcome == :silent_corruption and found.trial.extra_loss == 1
  expect found.alignment.fates == [:altered(0), :intact(1), :lost]

  map = survey(spanned([5, 0, 7]), read_until_repeat, Plan { kinds: [:zero_block], block_size: 1 })
  expect map.excluded == [:zero_block(span(1, 2))]
  expect map.trials.size == 2 and map.trials[0] == found.trial
  expect map.trials[1].damage == :zero_block(span(2, 3))
  expect map.trials[1].outcome == :flagged_corruption
}

test "of two equal records, the one that isn't in its own place is the wrong one" {
  first = examine_until_repeat([2, 3, 9, 20], :flip_bit(0, 0))
  expect first.reading.records == [3, 3]
  expect first.trial.outcome == :silent_corruption and first.trial.extra_loss == 2
  expect first.alignment.fates == [:altered(0), :intact(1), :lost, :lost]

  second = examine_until_repeat([2, 3, 9, 20], :flip_bit(1, 0))
  expect second.reading.records == [2, 2] and second.trial.outcome == :flagged_corruption
}
