// The second stage of pairing finds the records that came back unchanged but out of order.

import ../fate { Fate, is_pairing, only_equals_are_paired }
import ./pair { Pair }

// Pairs the equal records that are left, and returns their indexes in `returned`.
pub fn pair_moved<R: Key + Copy + Owned>(
  originals: [R],
  returned: [R],
  edit fates: [Fate],
  edit is_paired: [Bool],
) -> List<Size> {
  proved require is_pairing(fates, is_paired) and is_paired.size == returned.size
  proved require only_equals_are_paired(fates, originals, returned)
  claim is_pairing(fates, is_paired) and only_equals_are_paired(fates, originals, returned)
  claim every index, paired in old is_paired {
    if paired { is_paired[index] }
  }

  claim every at, fate in fates {
    every index, paired in is_paired {
      if fate is :lost and not paired { returned[index] != originals[at] }
    }
  }

  // The originals are the ones that wait, since the returned records can be far too many.
  var waiting = index_lost(originals, returned, fates, is_paired), moved = List<Pair>()
  for index, record in returned {
    invariant is_pairing(fates, is_paired) and only_equals_are_paired(fates, originals, returned)
    invariant are_waiting(waiting, originals, returned, fates, is_paired, 0)
    invariant every at, fate in fates {
      every done in 0..index {
        if fate is :lost and not is_paired[done] { returned[done] != originals[at] }
      }
    }

    if is_paired[index] { continue }

    // This saves hashing the rest of a long run.
    if index > 0 and not is_paired[index - 1] and returned[index - 1] == record { continue }

    edit candidates = waiting.get(record) else continue
    at = candidates.pop() else continue
    fates[at] = :intact(index)
    is_paired[index] = true
    moved.push(Pair { original: at, returned: index })
  }

  // These were found in the reading's order, but an Alignment lists them in the originals'.
  moved.sort_by_int(pair => pair.original)
  moved.map(pair => pair.returned)
}

// Lists the lost originals under their values.
fn index_lost<R: Key + Copy + Owned>(
  originals: [R],
  returned: [R],
  fates: [Fate],
  is_paired: [Bool],
) -> Map<R, List<Size>> {
  proved require fates.size == originals.size and is_paired.size == returned.size
  claim are_waiting(result, originals, returned, fates, is_paired, 0)

  // If the reader stopped early, it's faster to list just the few that an unpaired record equals.
  is_short = returned.size < originals.size
  var spare = Set<R>(), waiting = Map<R, List<Size>>()
  if is_short {
    for index, record in returned {
      invariant every done in 0..index { is_paired[done] or spare.has(returned[done]) }

      if not is_paired[index] { spare.add(record) }
    }
  }

  for at in reverse 0..fates.size {
    invariant are_waiting(waiting, originals, returned, fates, is_paired, at)

    if fates[at] is :lost and (not is_short or spare.has(originals[at])) {
      waiting.get_or_insert(originals[at], []).push(at)
    }
  }

  waiting
}

// `waiting` has lost originals from `start` on, under their values, with the first ones last. It
// has every one that an unpaired record equals.
spec fn are_waiting<R: Key + Owned>(
  waiting: Map<R, List<Size>>,
  originals: [R],
  returned: [R],
  fates: [Fate],
  is_paired: [Bool],
  start: Int,
) -> Bool {
  fates.size == originals.size
    and is_paired.size == returned.size
    and 0 <= start
    and every record, positions in waiting {
      every place, at in positions {
        start <= at < originals.size
          and fates[at] is :lost
          and originals[at] == record
          and every earlier in 0..place { positions[earlier] > at }
      }
    }
    and every at in start..originals.size {
      every index, record in returned {
        if fates[at] is :lost and not is_paired[index] and record == originals[at] {
          waiting.get(record) is some(positions) and positions.has(at)
        }
      }
    }
}
