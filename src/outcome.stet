// Classifies what a reader did with damaged bytes.

import ./reading { Reading, hides_wrong_record }

// These are in order, from best to worst.
pub table Outcome    | label: Str {
  // Every record came back, and there was no error.
  harmless           | "harmless"
  // Every record came back, and the reader reported the damage.
  recovered          | "recovered"
  // The reader reported the damage, and lost only records that it hit.
  noticed            | "noticed"
  // The reader reported the damage, but lost records that it didn't hit.
  extra_loss         | "extra loss"
  // Wrong records came back, and the reader warned about each.
  flagged_corruption | "flagged corruption"
  // The reader panicked, or went over a limit on its time or memory.
  crashed            | "crashed"
  // Records are missing, and there was no error.
  silent_loss        | "silent loss"
  // A record came back changed, invented, repeated or out of order, with no warning about it.
  silent_corruption  | "silent corruption"
}

// 0 for the best outcome, and higher for each worse one.
pub fn Outcome.severity(self) -> Int {
  claim result == @rank()

  Int(self)
}

// The order in README.md. Claims use this, so that they don't follow a slip in the table above.
pub spec fn Outcome.rank(self) -> Int {
  match self {
    :harmless => 0
    :recovered => 1
    :noticed => 2
    :extra_loss => 3
    :flagged_corruption => 4
    :crashed => 5
    :silent_loss => 6
    :silent_corruption => 7
  }
}

// This looks at the records themselves, so that no guess in an alignment can hide a corruption.
pub fn classify<R: Equal + Owned>(
  originals: [R],
  reading: Reading<R>,
  extra_loss: Size,
) -> Outcome {
  claim if hides_wrong_record(reading, originals) { result is :silent_corruption }

  if not follows(originals, reading, skips_suspects: true) { return :silent_corruption }

  has_errors = not reading.errors.is_empty()
  if has_errors and not follows(originals, reading) { return :flagged_corruption }

  without_wrong_data(has_errors, reading.records.size < originals.size, extra_loss > 0)
}

table without_wrong_data(has_errors: Bool, has_loss: Bool, has_extra_loss: Bool) -> Outcome {
  false | false | _     => :harmless
  true  | false | _     => :recovered
  true  | true  | false => :noticed
  true  | true  | true  => :extra_loss
  false | true  | _     => :silent_loss
}

// Whether the reading's records are the originals in order, perhaps with some left out.
fn follows<R: Equal + Owned>(
  originals: [R],
  reading: Reading<R>,
  skips_suspects: Bool = false,
) -> Bool {
  var next = 0
  for index, record in reading.records {
    if skips_suspects and reading.is_suspect(index) { continue }
    skipped = originals[next..].find(record) else return false
    next += skipped + 1
  }

  true
}
