// Pairs equal records by a diff, without hashing all of a long list where a few were just repeated
// or reordered, or diffing all of a huge reading.

import diff
import ../ends { Ends, find_equal_ends }
import ./pair { Pair, are_anchors, with_ends }

// A diff of up to this many records is the shortest. A longer one may not be.
const most_rearranged = 512

// The records that are diffed on each side of a change, so that a diff nearly always makes the same
// choice among equal records as it would in the whole list.
const context = 1000

// A diff takes tens of bytes for each record. So a reading with over twice as many records as the
// originals, and this many more, is thinned first.
const most_surplus = 10_000

// Returns pairs of equal records, in order on both sides. The first of these that fits is diffed:
// - If the reading is huge, a few of its records, to save memory.
// - If a few records were just repeated or reordered, the ones near them, to save time.
// - Otherwise all of both lists.
pub fn pair_by_diff<R: Key + Copy + Owned>(originals: [R], returned: [R]) -> List<Pair> {
  claim are_anchors(result, originals, returned)

  if returned.size > 2 * originals.size + most_surplus {
    diff_thinned(originals, returned)
  } else if ends_to_skip(originals, returned) is some(ends) {
    middle = diff_all(ends.middle_of(originals), ends.middle_of(returned))
    with_ends(middle, ends, originals, returned)
  } else {
    diff_all(originals, returned)
  }
}

// `diff.items` has no claims, so each pair that it proposes is checked.
fn diff_all<R: Key + Copy + Owned>(originals: [R], returned: [R]) -> List<Pair> {
  claim are_anchors(result, originals, returned)

  var pairs = List<Pair>(), next = Pair { original: 0, returned: 0 }
  for change in diff.items(originals, returned) {
    invariant every pair in pairs {
      pair.original < next.original and pair.returned < next.returned
    }

    :same(before, after) = change else continue
    if before < next.original or after < next.returned or originals[before] != returned[after] {
      panic("a diff pairs equal records, in order")
    }

    pairs.push(Pair { original: before, returned: after })
    next = Pair { original: before + 1, returned: after + 1 }
  }

  pairs
}

// Diffs just the records near each end, and the first and the last copies of each value, as many as
// the originals have. Those include the true records before, between and after inserted stretches.
fn diff_thinned<R: Key + Copy + Owned>(originals: [R], returned: [R]) -> List<Pair> {
  claim are_anchors(result, originals, returned)

  var kept = outer_copies(originals, returned, from_back: false)
    + outer_copies(originals, returned, from_back: true)
  for at in 0..originals.size { kept.extend([at, returned.size - 1 - at]) }
  kept.sort()
  kept.dedup()

  diff_all(originals, kept.map(index => returned[index]))
    .map(pair => Pair { ..pair, returned: kept[pair.returned] })
}

// Returns the indexes of the first copies of each value in `returned`, or with `from_back` the
// last. It takes only as many copies as the originals have, so for the originals 7, 7, 8 and the
// reading 7, 9, 7, 7, 8, the first are at 0, 2 and 4.
fn outer_copies<R: Key + Copy + Owned>(
  originals: [R],
  returned: [R],
  from_back: Bool,
) -> List<Size> {
  var wanted = Map<R, Int>(), indexes = List<Size>(), unwanted: Size? = none
  for record in originals { wanted.increment(record) }
  for step in 0..returned.size {
    index = if from_back { returned.size - 1 - step } else { step }

    // This saves hashing the rest of a long run.
    if unwanted is some(other) and returned[other] == returned[index] { continue }

    if edit wanted.get(returned[index]) is some(left) and left > 0 {
      left -= 1
      indexes.push(index)
    } else {
      unwanted = index
    }
  }

  indexes
}

// How many equal records at the front and at the back a diff can leave out. That can change how it
// breaks a tie, and so whether a missing record is called altered or lost. So it's only done where
// none is missing, and any shortest diff gives the same counts.
fn ends_to_skip<R: Key + Copy + Owned>(originals: [R], returned: [R]) -> Ends? {
  claim if result is some(ends) { ends.are_equal_in(originals, returned) }

  if returned.size < originals.size { return none }

  ends = find_equal_ends(originals, returned)
  before = ends.middle_of(originals)
  after = ends.middle_of(returned)
  if before.size + after.size > most_rearranged or not all_came_back(before, after) { return none }
  Ends { front: max(ends.front - context, 0), back: max(ends.back - context, 0) }
}

fn all_came_back<R: Key + Copy + Owned>(originals: [R], returned: [R]) -> Bool {
  var spare = Map<R, Int>()
  for record in returned { spare.increment(record) }
  for record in originals { spare.get_or_insert(record, 0) -= 1 }
  spare.all((_, count) => count >= 0)
}
