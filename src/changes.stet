// Finds where two lists of records differ, without hashing all of a long list where a few were just
// repeated or reordered.

import diff { ItemChange }
import ./ends { find_equal_ends }
import ./order { is_lone_change }

// A diff of up to this many records is the shortest. A longer one may not be.
const most_rearranged = 512

// The records that are diffed on each side of a change, so that a diff nearly always makes the same
// choice among equal records as it would in the whole list.
const context = 1000

// The position of the one returned record that isn't the original there, if there's just one. The
// reader may have stopped early.
pub fn find_lone_change<R: Equal>(originals: [R], returned: [R]) -> Size? {
  claim if result is some(index) { is_lone_change(index, originals, returned) }
  claim every index: Size {
    if is_lone_change(index, originals, returned) { result == index }
  }

  if returned.size > originals.size { return none }

  var changed: Size? = none
  for index, record in returned {
    if record == originals[index] { continue }
    if changed is not none { return none }
    changed = index
  }

  changed
}

pub fn find_changes<R: Key + Copy + Owned>(originals: [R], returned: [R]) -> List<ItemChange> {
  (front, back) = ends_to_skip(originals, returned) else return diff.items(originals, returned)
  before_end = originals.size - back
  after_end = returned.size - back

  var changes = List.filled_by(front, at => ItemChange.same(at, at))
  for change in diff.items(originals[front..before_end], returned[front..after_end]) {
    changes.push(match change {
      :same(before, after) => :same(front + before, front + after)
      :removed(before) => :removed(front + before)
      :added(after) => :added(front + after)
    })
  }

  for at in 0..back { changes.push(:same(before_end + at, after_end + at)) }
  changes
}

// How many equal records at the front and at the back a diff can leave out. That can change how it
// breaks a tie, and so whether a missing record is called altered or lost. So it's only done where
// none is missing, and any shortest diff gives the same counts.
fn ends_to_skip<R: Key + Copy + Owned>(originals: [R], returned: [R]) -> (Size, Size)? {
  if returned.size < originals.size { return none }

  ends = find_equal_ends(originals, returned)
  before = ends.middle_of(originals)
  after = ends.middle_of(returned)
  if before.size + after.size > most_rearranged or not all_came_back(before, after) { return none }
  (max(ends.front - context, 0), max(ends.back - context, 0))
}

fn all_came_back<R: Key + Copy + Owned>(originals: [R], returned: [R]) -> Bool {
  var spare = Map<R, Int>()
  for record in returned { spare.increment(record) }
  for record in originals { spare.get_or_insert(record, 0) -= 1 }
  spare.all((_, count) => count >= 0)
}
