// Examines swaps of blocks that needn't be neighbors.

import damagemap { Damage, Problem, Reading, examine }
import ./formats { raw, read_raw, spanned }
import ./helpers { span }

// Returns bytes while they count up from 1.
fn read_counting(bytes: [u8]) -> Reading<u8> {
  var reading = Reading<u8>()
  for at, byte in bytes {
    if byte != at + 1 {
      reading.add_error("out of step")
      break
    }

    reading.add(byte)
  }

  reading
}

test "a record that's lost between a swap's blocks is an extra loss" {
  sample = spanned([1, 2, 3, 4])
  damage = Damage.swap_blocks(span(1, 2), span(3, 4))
  expect examine(sample, read_raw, damage)?.reading.records == [1, 4, 3, 2]

  found = examine(sample, read_counting, damage) else panic("the bytes changed")
  expect found.reading.records == [1] and found.trial.outcome == :extra_loss
  expect found.trial.counts.lost == 3 and found.trial.extra_loss == 1
}

test "both blocks have to be inside the encoding" {
  (first, second) = each((span(1, 2), span(3, 5)), (span(3, 5), span(1, 2)))
  expect examine(
    spanned([1, 2, 3, 4]),
    read_counting,
    :swap_blocks(first, second),
  ) fails Problem.outside_encoding(5, 4)
}

test "any two blocks are swapped, in either order, unless they overlap" {
  bytes = "abcde".bytes
  blocks =
    [0, 1, 2, 3, 4].flat_map(start => List.filled_by(5 - start, n => span(start, start + n + 1)))
  for first in blocks {
    for second in blocks {
      damage = Damage.swap_blocks(first, second)
      if any at in 0..5 { first.has(at) and second.has(at) } {
        expect examine(raw(bytes), read_raw, damage) fails Problem.overlapping_blocks(first, second)
        continue
      }

      var expected = List<u8>()
      for at, byte in bytes {
        if at == first.start { expected.extend(bytes[second.start..second.end]) }
        if at == second.start { expected.extend(bytes[first.start..first.end]) }
        if not first.has(at) and not second.has(at) { expected.push(byte) }
      }

      expect examine(raw(bytes), read_raw, damage)?.reading.records == expected
    }
  }
}

test "an empty block can be swapped, unless it's inside the other" {
  sample = raw("abcd")
  expect examine(sample, read_raw, :swap_blocks(span(1, 3), span(3, 3))) is none
  expect examine(sample, read_raw, :swap_blocks(span(1, 3), span(4, 4)))?.reading.records
    == "adbc".bytes
  expect examine(
    sample,
    read_raw,
    :swap_blocks(span(1, 3), span(2, 2)),
  ) fails Problem.overlapping_blocks(_, _)
}

expect "{Problem.overlapping_blocks(span(1, 3), span(2, 4))}"
  == "1..3 can't be swapped with 2..4, as they overlap"
