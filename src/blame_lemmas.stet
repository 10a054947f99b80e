// The inductions that the proofs about the rules of blame need.

import ./blame { flags_one_stretch, trusts_lone_change, warns_between }
import ./ends { Ends }
import ./reading { Reading }
import ./subsequence { is_subsequence, one_gap }

// If all of the records are true, so are the ones that were returned as good.
pub proof fn trusted_are_true<R: Equal + Owned>(reading: Reading<R>, start: Int, originals: [R]) {
  require 0 <= start <= reading.records.size
  claim if is_subsequence(reading.records[start..], originals) {
    is_subsequence(reading.trusted_from(start), originals)
  }

  decreases originals.size

  if start < reading.records.size and originals.size > 0 {
    trusted_are_true(reading, start, originals[1..])
    trusted_are_true(reading, start + 1, originals[1..])
  }
}

// So the rule for a stretch with warnings never clashes with those for a record without one.
pub proof fn flagged_stretch_hides_nothing<R: Equal + Owned>(reading: Reading<R>, originals: [R]) {
  claim if flags_one_stretch(reading, originals) {
    is_subsequence(reading.trusted_from(0), originals)
      and not trusts_lone_change(reading, originals)
  }

  prove every ends: Ends {
    if ends.are_equal_in(originals, reading.records) and warns_between(reading, ends) {
      is_subsequence(reading.trusted_from(0), originals)
        and not trusts_lone_change(reading, originals)
    }
  } by {
    trusted_ends_are_true(reading, originals, ends, 0, 0)
    one_gap(reading.records, originals, reading.records.size - ends.back)
  }
}

// The records from `start` on stand for the originals from `next` on.
proof fn trusted_ends_are_true<R: Equal + Owned>(
  reading: Reading<R>,
  originals: [R],
  ends: Ends,
  start: Int,
  next: Int,
) {
  require ends.are_equal_in(originals, reading.records), warns_between(reading, ends)
  require 0 <= start <= reading.records.size, 0 <= next <= originals.size
  require if start < ends.front {
    next == start
  } else {
    originals.size - next >= min(reading.records.size - start, ends.back)
  }

  claim is_subsequence(reading.trusted_from(start), originals[next..])
  decreases reading.records.size - start + originals.size - next

  left = reading.records.size - start
  if left == 0 { return }
  if start < ends.front or originals.size - next == left <= ends.back {
    trusted_ends_are_true(reading, originals, ends, start + 1, next + 1)
  } else if left > ends.back {
    trusted_ends_are_true(reading, originals, ends, start + 1, next)
  } else {
    trusted_ends_are_true(reading, originals, ends, start, next + 1)
  }
}
