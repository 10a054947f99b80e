// Finds where two lists of records differ, without hashing all of a long list where a few were just
// repeated or reordered, or diffing all of a huge reading.

import diff { ItemChange }
import ../ends { find_equal_ends }

// A diff of up to this many records is the shortest. A longer one may not be.
const most_rearranged = 512

// The records that are diffed on each side of a change, so that a diff nearly always makes the same
// choice among equal records as it would in the whole list.
const context = 1000

// A diff takes tens of bytes for each record. So a reading with over twice as many records as the
// originals, and this many more, is thinned first.
const most_surplus = 10_000

// Some of a huge reading's added records are left out of the result.
pub fn find_changes<R: Key + Copy + Owned>(originals: [R], returned: [R]) -> List<ItemChange> {
  if returned.size > 2 * originals.size + most_surplus { return diff_thinned(originals, returned) }

  (front, back) = ends_to_skip(originals, returned) else return diff.items(originals, returned)
  before_end = originals.size - back
  after_end = returned.size - back

  var changes = List.filled_by(front, at => ItemChange.same(at, at))
  for change in diff.items(originals[front..before_end], returned[front..after_end]) {
    changes.push(match change {
      :same(before, after) => :same(front + before, front + after)
      :removed(before) => :removed(front + before)
      :added(after) => :added(front + after)
    })
  }

  for at in 0..back { changes.push(:same(before_end + at, after_end + at)) }
  changes
}

// Diffs just the records near each end, and the first and the last copies of each value, as many as
// the originals have. Those include the true records before, between and after inserted stretches.
fn diff_thinned<R: Key + Copy + Owned>(originals: [R], returned: [R]) -> List<ItemChange> {
  var kept = outer_copies(originals, returned, from_back: false)
    + outer_copies(originals, returned, from_back: true)
  for at in 0..originals.size { kept.extend([at, returned.size - 1 - at]) }
  kept.sort()
  kept.dedup()

  diff.items(originals, kept.map(index => returned[index])).map(change => match change {
    :same(before, after) => ItemChange.same(before, kept[after])
    :removed(before) => :removed(before)
    :added(after) => :added(kept[after])
  })
}

// For each original, the index of another equal record, if there's one left.
fn outer_copies<R: Key + Copy + Owned>(
  originals: [R],
  returned: [R],
  from_back: Bool,
) -> List<Size> {
  var wanted = Map<R, Int>(), indexes = List<Size>(), unwanted: Size? = none
  for record in originals { wanted.increment(record) }
  for step in 0..returned.size {
    index = if from_back { returned.size - 1 - step } else { step }

    // This saves hashing the rest of a long run.
    if unwanted is some(other) and returned[other] == returned[index] { continue }

    if edit wanted.get(returned[index]) is some(left) and left > 0 {
      left -= 1
      indexes.push(index)
    } else {
      unwanted = index
    }
  }

  indexes
}

// How many equal records at the front and at the back a diff can leave out. That can change how it
// breaks a tie, and so whether a missing record is called altered or lost. So it's only done where
// none is missing, and any shortest diff gives the same counts.
fn ends_to_skip<R: Key + Copy + Owned>(originals: [R], returned: [R]) -> (Size, Size)? {
  if returned.size < originals.size { return none }

  ends = find_equal_ends(originals, returned)
  before = ends.middle_of(originals)
  after = ends.middle_of(returned)
  if before.size + after.size > most_rearranged or not all_came_back(before, after) { return none }
  (max(ends.front - context, 0), max(ends.back - context, 0))
}

fn all_came_back<R: Key + Copy + Owned>(originals: [R], returned: [R]) -> Bool {
  var spare = Map<R, Int>()
  for record in returned { spare.increment(record) }
  for record in originals { spare.get_or_insert(record, 0) -= 1 }
  spare.all((_, count) => count >= 0)
}
