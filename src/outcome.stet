// Classifies what a reader did with damaged bytes.

import ./alignment { Fate }
import ./changes { find_lone_change }
import ./order { is_subsequence, match_first, nothing_left_out }
import ./reading {
  Reading, flagged_stretch_hides_nothing, flags_one_stretch, hides_lone_change, hides_wrong_record,
  trusted_are_true,
}

// These are in order, from best to worst.
pub table Outcome    | label: Str {
  // Every record came back, and there was no error.
  harmless           | "harmless"
  // Every record came back, and the reader reported the damage.
  recovered          | "recovered"
  // The reader reported the damage, and lost only records that it hit.
  noticed            | "noticed"
  // The reader reported the damage, but lost records that it didn't hit.
  extra_loss         | "extra loss"
  // Wrong records came back, and the reader warned about each.
  flagged_corruption | "flagged corruption"
  // The reader panicked, or went over a limit on its time or memory.
  crashed            | "crashed"
  // Records are missing, and there was no error.
  silent_loss        | "silent loss"
  // A record came back changed, invented, repeated or out of order, with no warning about it.
  silent_corruption  | "silent corruption"
}

// 0 for the best outcome, and higher for each worse one.
pub fn Outcome.severity(self) -> Int {
  claim result == @rank()

  Int(self)
}

// The order in README.md. Claims use this, so that they don't follow a slip in the table above.
pub spec fn Outcome.rank(self) -> Int {
  match self {
    :harmless => 0
    :recovered => 1
    :noticed => 2
    :extra_loss => 3
    :flagged_corruption => 4
    :crashed => 5
    :silent_loss => 6
    :silent_corruption => 7
  }
}

// This looks at the records themselves, so that no guess in an alignment can hide a corruption. The
// `fates` only decide where values may not show which of two equal records is wrong.
pub fn classify<R: Equal + Owned>(
  originals: [R],
  reading: Reading<R>,
  fates: [Fate],
  extra_loss: Size,
) -> Outcome {
  claim if hides_wrong_record(reading, originals) { result is :silent_corruption }
  claim if hides_lone_change(reading, originals) { result is :silent_corruption }
  claim if flags_one_stretch(reading, originals) and not hides_change(reading, fates) {
    result is not :silent_corruption
  }

  claim if is_subsequence(reading.records, originals) {
    result is not :silent_corruption | :flagged_corruption
  }

  claim every outcome: Outcome {
    describes(outcome, originals, reading, fates, extra_loss) == (outcome == result)
  }

  proof trusted_are_true(reading, 0, originals)
  proof flagged_stretch_hides_nothing(reading, originals)
  proof nothing_left_out(reading.records, originals)
  if not follows(originals, reading, skips_suspects: true) { return :silent_corruption }

  has_errors = not reading.errors.is_empty()
  if has_errors and not follows(originals, reading) {
    if find_lone_change(originals, reading.records) is some(at) and not reading.is_suspect(at) {
      return :silent_corruption
    }

    // Where records have shifted, an alignment can only guess which of two equal ones is wrong.
    for at, fate in fates {
      if fate == :altered(at) and not reading.is_suspect(at) { return :silent_corruption }
    }

    return :flagged_corruption
  }

  without_wrong_data(has_errors, reading.records.size < originals.size, extra_loss > 0)
}

table without_wrong_data(has_errors: Bool, has_loss: Bool, has_extra_loss: Bool) -> Outcome {
  false | false | _     => :harmless
  true  | false | _     => :recovered
  true  | true  | false => :noticed
  true  | true  | true  => :extra_loss
  false | true  | _     => :silent_loss
}

// Whether the reading's records are the originals in order, perhaps with some left out.
fn follows<R: Equal + Owned>(
  originals: [R],
  reading: Reading<R>,
  skips_suspects: Bool = false,
) -> Bool {
  claim result == is_subsequence(looked_at(reading, skips_suspects, 0), originals)

  var next = 0
  for index, record in reading.records {
    invariant is_subsequence(looked_at(reading, skips_suspects, 0), originals)
      == is_subsequence(looked_at(reading, skips_suspects, index), originals[next..])

    if skips_suspects and reading.is_suspect(index) { continue }
    skipped = originals[next..].find(record) else return false
    proof match_first(looked_at(reading, skips_suspects, index), originals[next..], skipped)
    next += skipped + 1
  }

  true
}

// The records that `follows` compares, from position `start` on.
spec fn looked_at<R: Equal + Owned>(reading: Reading<R>, skips_suspects: Bool, start: Int) -> [R] {
  if skips_suspects {
    reading.trusted_from(start)
  } else if 0 <= start <= reading.records.size {
    reading.records[start..]
  } else {
    []
  }
}

// An original is altered in its own place, and the reader didn't warn about that record.
pub spec fn hides_change<R: Owned>(reading: Reading<R>, fates: [Fate]) -> Bool {
  any at, fate in fates { fate == :altered(at) and not reading.is_suspect(at) }
}

// What each outcome says about a reader that returned, as in README.md.
pub spec fn describes<R: Equal + Owned>(
  outcome: Outcome,
  originals: [R],
  reading: Reading<R>,
  fates: [Fate],
  extra_loss: Int,
) -> Bool {
  are_true = is_subsequence(reading.records, originals)
  are_trusted_true = is_subsequence(reading.trusted_from(0), originals)
  is_change_hidden = hides_lone_change(reading, originals) or hides_change(reading, fates)
  is_whole = reading.records == originals
  is_reported = reading.errors.size > 0
  match outcome {
    :harmless => is_whole and not is_reported
    :recovered => is_whole and is_reported
    :noticed => are_true and not is_whole and is_reported and extra_loss == 0
    :extra_loss => are_true and not is_whole and is_reported and extra_loss > 0
    :flagged_corruption => are_trusted_true and not are_true and not is_change_hidden
    :crashed => false
    :silent_loss => are_true and not is_whole and not is_reported
    :silent_corruption => not are_trusted_true or (not are_true and is_change_hidden)
  }
}
