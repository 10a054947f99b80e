// The rules of blame, which say whether a reader's warnings cover the wrong records that it
// returned. README.md gives the same four rules, in the same order.

import ./blame_lemmas { trusted_are_true }
import ./ends { Ends }
import ./fate { Fate }
import ./reading { Reading }
import ./subsequence { is_subsequence, match_first }

// Whether calling a reading silent corruption, or not, keeps all of the rules.
pub spec fn keeps_rules_of_blame<R: Equal + Owned>(
  is_called_silent: Bool,
  originals: [R],
  reading: Reading<R>,
  fates: [Fate],
) -> Bool {
  if is_called_silent { return not flags_one_stretch(reading, originals) }
  not trusts_unknown_record(reading, originals)
    and not trusts_wrong_sequence(reading, originals)
    and not trusts_lone_change(reading, originals)
    and not trusts_altered_in_place(reading, fates)
}

// Rule 1: a record that equals no original was returned as good.
pub spec fn trusts_unknown_record<R: Equal + Owned>(reading: Reading<R>, originals: [R]) -> Bool {
  any index, record in reading.records {
    not originals.has(record) and not reading.is_suspect(index)
  }
}

// Rule 1, more widely: the good records aren't just the originals in order, with some left out.
spec fn trusts_wrong_sequence<R: Equal + Owned>(reading: Reading<R>, originals: [R]) -> Bool {
  not is_subsequence(reading.trusted_from(0), originals)
}

// Rule 2: one record came back changed and with no warning, while every other that came back is the
// original at its own position. The reader may have stopped early. True records in order don't
// count.
pub spec fn trusts_lone_change<R: Equal + Owned>(reading: Reading<R>, originals: [R]) -> Bool {
  not is_subsequence(reading.records, originals) and any index in 0..reading.records.size {
    is_lone_change(index, originals, reading.records) and not reading.is_suspect(index)
  }
}

// Whether `returned` is the start of `originals`, apart from a different item at `index`.
spec fn is_lone_change<R: Exact + Equal>(index: Int, originals: [R], returned: [R]) -> Bool {
  0 <= index < returned.size <= originals.size
    and every at in 0..returned.size { (returned[at] != originals[at]) == (at == index) }
}

// Rule 3: the reading is the originals with one stretch replaced by records that all have warnings.
// This is the rule that excuses a reader.
pub spec fn flags_one_stretch<R: Equal + Owned>(reading: Reading<R>, originals: [R]) -> Bool {
  any ends: Ends {
    ends.are_equal_in(originals, reading.records) and warns_between(reading, ends)
  }
}

pub spec fn warns_between<R: Owned>(reading: Reading<R>, ends: Ends) -> Bool {
  every index in ends.front..reading.records.size - ends.back { reading.is_suspect(index) }
}

// Rule 4: the alignment calls an original altered, and the record in its stead is at the same
// position and has no warning.
pub spec fn trusts_altered_in_place<R: Owned>(reading: Reading<R>, fates: [Fate]) -> Bool {
  any at, fate in fates { fate == :altered(at) and not reading.is_suspect(at) }
}

// Whether the reader warned about each of its wrong records.
pub type Corruption = flagged | silent

// Applies the rules, or returns none if the reading has only true records, in order.
//
// This looks at the records themselves, so that no guess in an alignment can hide a corruption. The
// `fates` only decide where values may not show which of two equal records is wrong.
pub fn find_corruption<R: Equal + Owned>(
  originals: [R],
  reading: Reading<R>,
  fates: [Fate],
) -> Corruption? {
  claim (result is none) == is_subsequence(reading.records, originals)
  claim if result is some(corruption) {
    (corruption is :silent)
      == (trusts_wrong_sequence(reading, originals)
        or trusts_lone_change(reading, originals)
        or trusts_altered_in_place(reading, fates))
  }

  proof trusted_are_true(reading, 0, originals)
  if not follows(originals, reading, skips_suspects: true) { return :silent }

  // With no errors, no record was skipped just now.
  if reading.errors.is_empty() or follows(originals, reading) { return none }

  if find_lone_change(originals, reading.records) is some(at) and not reading.is_suspect(at) {
    return :silent
  }

  for at, fate in fates {
    if fate == :altered(at) and not reading.is_suspect(at) { return :silent }
  }

  :flagged
}

// The position of the one returned record that isn't the original there, if there's just one. The
// reader may have stopped early.
pub fn find_lone_change<R: Equal>(originals: [R], returned: [R]) -> Size? {
  claim if result is some(index) { is_lone_change(index, originals, returned) }
  claim every index: Size {
    if is_lone_change(index, originals, returned) { result == index }
  }

  if returned.size > originals.size { return none }

  var changed: Size? = none
  for index, record in returned {
    if record == originals[index] { continue }
    if changed is not none { return none }
    changed = index
  }

  changed
}

// Whether the reading's records are the originals in order, perhaps with some left out.
fn follows<R: Equal + Owned>(
  originals: [R],
  reading: Reading<R>,
  skips_suspects: Bool = false,
) -> Bool {
  claim result == is_subsequence(looked_at(reading, skips_suspects, 0), originals)

  var next = 0
  for index, record in reading.records {
    invariant is_subsequence(looked_at(reading, skips_suspects, 0), originals)
      == is_subsequence(looked_at(reading, skips_suspects, index), originals[next..])

    if skips_suspects and reading.is_suspect(index) { continue }
    skipped = originals[next..].find(record) else return false
    proof match_first(looked_at(reading, skips_suspects, index), originals[next..], skipped)
    next += skipped + 1
  }

  true
}

// The records that `follows` compares, from position `start` on.
spec fn looked_at<R: Equal + Owned>(reading: Reading<R>, skips_suspects: Bool, start: Int) -> [R] {
  if skips_suspects {
    reading.trusted_from(start)
  } else if 0 <= start <= reading.records.size {
    reading.records[start..]
  } else {
    []
  }
}
