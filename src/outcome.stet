// Classifies what a reader did with damaged bytes.

import ./blame {
  find_corruption, flags_one_stretch, trusts_altered_in_place, trusts_lone_change,
  trusts_unknown_record,
}
import ./blame_lemmas { flagged_stretch_hides_nothing, trusted_are_true }
import ./fate { Fate }
import ./reading { Reading }
import ./subsequence { is_subsequence, nothing_left_out }

// These are in order, from best to worst.
pub table Outcome    | label: Str {
  // Every record came back, and there was no error.
  harmless           | "harmless"
  // Every record came back, and the reader reported the damage.
  recovered          | "recovered"
  // The reader reported the damage, and lost only records that it hit.
  noticed            | "noticed"
  // The reader reported the damage, but lost records that it didn't hit.
  extra_loss         | "extra loss"
  // Wrong records came back, and the reader warned about each.
  flagged_corruption | "flagged corruption"
  // The reader panicked, or went over a limit on its time or memory.
  crashed            | "crashed"
  // Records are missing, and there was no error.
  silent_loss        | "silent loss"
  // A record came back changed, invented, repeated or out of order, with no warning about it.
  silent_corruption  | "silent corruption"
}

// 0 for the best outcome, and higher for each worse one.
pub fn Outcome.severity(self) -> Int {
  claim result == @rank()

  Int(self)
}

// The order in README.md. Claims use this, so that they don't follow a slip in the table above.
pub spec fn Outcome.rank(self) -> Int {
  match self {
    :harmless => 0
    :recovered => 1
    :noticed => 2
    :extra_loss => 3
    :flagged_corruption => 4
    :crashed => 5
    :silent_loss => 6
    :silent_corruption => 7
  }
}

// The outcome for a reader that returned.
pub fn classify<R: Equal + Owned>(
  originals: [R],
  reading: Reading<R>,
  fates: [Fate],
  extra_loss: Size,
) -> Outcome {
  claim if trusts_unknown_record(reading, originals) { result is :silent_corruption }
  claim if trusts_lone_change(reading, originals) { result is :silent_corruption }
  claim if flags_one_stretch(reading, originals) and not trusts_altered_in_place(reading, fates) {
    result is not :silent_corruption
  }

  claim if is_subsequence(reading.records, originals) {
    result is not :silent_corruption | :flagged_corruption
  }

  claim every outcome: Outcome {
    describes(outcome, originals, reading, fates, extra_loss) == (outcome == result)
  }

  proof trusted_are_true(reading, 0, originals)
  proof flagged_stretch_hides_nothing(reading, originals)
  proof nothing_left_out(reading.records, originals)
  match find_corruption(originals, reading, fates) {
    some(:silent) => :silent_corruption
    some(:flagged) => :flagged_corruption
    none => {
      has_loss = reading.records.size < originals.size
      without_wrong_data(not reading.errors.is_empty(), has_loss, extra_loss > 0)
    }
  }
}

table without_wrong_data(has_errors: Bool, has_loss: Bool, has_extra_loss: Bool) -> Outcome {
  false | false | _     => :harmless
  true  | false | _     => :recovered
  true  | true  | false => :noticed
  true  | true  | true  => :extra_loss
  false | true  | _     => :silent_loss
}

// What each outcome says about a reader that returned, as in README.md.
pub spec fn describes<R: Equal + Owned>(
  outcome: Outcome,
  originals: [R],
  reading: Reading<R>,
  fates: [Fate],
  extra_loss: Int,
) -> Bool {
  are_true = is_subsequence(reading.records, originals)
  are_trusted_true = is_subsequence(reading.trusted_from(0), originals)
  is_change_hidden =
    trusts_lone_change(reading, originals) or trusts_altered_in_place(reading, fates)
  is_whole = reading.records == originals
  is_reported = reading.errors.size > 0
  match outcome {
    :harmless => is_whole and not is_reported
    :recovered => is_whole and is_reported
    :noticed => are_true and not is_whole and is_reported and extra_loss == 0
    :extra_loss => are_true and not is_whole and is_reported and extra_loss > 0
    :flagged_corruption => are_trusted_true and not are_true and not is_change_hidden
    :crashed => false
    :silent_loss => are_true and not is_whole and not is_reported
    :silent_corruption => not are_trusted_true or (not are_true and is_change_hidden)
  }
}
