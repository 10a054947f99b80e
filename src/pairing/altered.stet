// The last stage of pairing finds the wrong records that stand for missing originals.

import ../fate { Fate, is_pairing }
import ./pair { Pair }

// In each gap between anchors, pairs the missing originals with the unpaired returned records.
pub fn pair_altered(anchors: [Pair], edit fates: [Fate], edit is_paired: [Bool]) {
  proved require is_pairing(fates, is_paired)
  claim is_pairing(fates, is_paired)
    and only_adds_altered(old fates, fates, old is_paired, is_paired)

  var gap_start = Pair { original: 0, returned: 0 }
  for gap_end in anchors + [Pair { original: fates.size, returned: is_paired.size }] {
    var at = gap_start.original
    for index in gap_start.returned..gap_end.returned {
      if is_paired[index] { continue }
      at += (fates[at..gap_end.original].find(:lost) else break)
      fates[at] = :altered(index)
      is_paired[index] = true
    }

    gap_start = Pair { original: gap_end.original + 1, returned: gap_end.returned + 1 }
  }
}

// Each fate is as it was, or has gone from lost to altered, with a record that was unpaired.
pub spec fn only_adds_altered(
  before: [Fate],
  after: [Fate],
  was_paired: [Bool],
  is_paired: [Bool],
) -> Bool {
  before.size == after.size
    and was_paired.size == is_paired.size
    and every index, paired in was_paired {
      if paired { is_paired[index] }
    }
    and every at, fate in after {
      fate == before[at]
        or (before[at] is :lost
          and fate is :altered(index)
          and index < was_paired.size
          and not was_paired[index])
    }
}
