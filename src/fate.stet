// What became of each original record, and what the claims ask of those fates.

import ./subsequence { is_subsequence }

// The number is an index into the returned records.
pub type Fate = intact(Size) | altered(Size) | lost

// Each original has one fate, and the records bear it out.
pub spec fn are_faithful<R: Equal>(
  fates: [Fate],
  moved: [Size],
  originals: [R],
  returned: [R],
) -> Bool {
  if fates.size != originals.size { return false }

  fates_are_true = every at, fate in fates {
    match fate {
      :intact(index) => index < returned.size and returned[index] == originals[at]
      :altered(index) => index < returned.size and returned[index] != originals[at]
      :lost => true
    }
  }

  // If an original isn't intact, any copy of it that came back is another, equal original.
  no_survivor_is_missed = every at, fate in fates {
    every index, record in returned {
      if fate is not :intact(_) and record == originals[at] { fates.has(:intact(index)) }
    }
  }

  // True records that came back in order are never made to look wrong.
  loss_is_only_loss = if is_subsequence(returned, originals) {
    fates.count(fate => fate is not :lost) == returned.size
      and moved.size == 0
      and every fate in fates { fate is not :altered(_) }
  } else {
    true
  }

  // Nor are they if all came back in order, with others among them.
  gain_is_only_gain = if is_subsequence(originals, returned) {
    moved.size == 0 and every fate in fates { fate is :intact(_) }
  } else {
    true
  }

  fates_are_true
    and loss_is_only_loss
    and gain_is_only_gain
    and no_survivor_is_missed
    and share_no_record(fates)
}

internal spec fn Fate.stands_for(self, index: Int) -> Bool {
  match self {
    :intact(own) | :altered(own) => own == index
    :lost => false
  }
}

pub spec fn share_no_record(fates: [Fate]) -> Bool {
  every at, fate in fates {
    every other in 0..fates.size {
      if fate is :intact(index) | :altered(index) and other != at {
        not fates[other].stands_for(index)
      }
    }
  }
}

// `is_paired` marks just the returned records that the fates name, and none is named twice.
pub spec fn is_pairing(fates: [Fate], is_paired: [Bool]) -> Bool {
  share_no_record(fates)
    and fates.count(fate => fate is not :lost) == is_paired.count(paired => paired)
    and every fate in fates {
      if fate is :intact(index) | :altered(index) { index < is_paired.size and is_paired[index] }
    }
    and every index, paired in is_paired {
      if paired {
        any fate in fates { fate.stands_for(index) }
      }
    }
}

pub spec fn only_equals_are_paired<R: Equal>(fates: [Fate], originals: [R], returned: [R]) -> Bool {
  fates.size == originals.size and every at, fate in fates {
    fate is :lost
      or (fate is :intact(index) and index < returned.size and returned[index] == originals[at])
  }
}
