// Lines up the records that a reader returned with the originals.

import diff

// What became of an original record. The number is an index into the returned records.
pub type Fate = intact(Size) | altered(Size) | lost

// - `fates`: one for each original record.
// - `invented`: the returned records that stand for no original, including second copies.
// - `moved`: the returned records that are intact but out of order.
pub data Alignment { fates: List<Fate>, invented: List<Size>, moved: List<Size> }

// `intact`, `altered` and `lost` add up to the number of originals. Moved records are also intact.
pub data Counts { intact: Size, altered: Size, lost: Size, invented: Size, moved: Size }

// How many originals didn't come back intact.
pub fn Counts.loss(self) -> Int { @altered + @lost }

pub spec fn Counts.originals(self) -> Int { @intact + @altered + @lost }

pub fn Alignment.counts(self) -> Counts {
  claim result.originals() == @fates.size

  Counts {
    intact: @fates.count(fate => fate is :intact(_)),
    altered: @fates.count(fate => fate is :altered(_)),
    lost: @fates.count(fate => fate is :lost),
    invented: @invented.size,
    moved: @moved.size,
  }
}

// The indexes of an original and of a returned record.
data Pair { original: Size, returned: Size }

// Equal records are paired first, in order where possible. Of the rest, a returned record that's in
// a missing original's place is that record, altered.
pub fn align<R: Key + Copy + Owned>(originals: [R], returned: [R]) -> Alignment {
  claim result.fates.size == originals.size

  var fates = List.filled(originals.size, Fate.lost), is_paired = List.filled(returned.size, false)
  anchors = pair_as_subsequence(originals, returned) else pair_around_changes(originals, returned)
  for anchor in anchors {
    fates[anchor.original] = :intact(anchor.returned)
    is_paired[anchor.returned] = true
  }

  if anchors.size == returned.size { return Alignment { fates, invented: [], moved: [] } }

  moved = pair_moved(originals, returned, edit fates, edit is_paired)
  pair_altered(anchors, edit fates, edit is_paired)
  Alignment { fates, invented: unpaired(is_paired), moved }
}

// Pairs all of the returned records, if they're just the originals with some left out. A diff
// wouldn't do here: a long one may not be the shortest, and would make a plain loss look like a
// move.
fn pair_as_subsequence<R: Equal>(originals: [R], returned: [R]) -> List<Pair>? {
  var pairs = List<Pair>()
  for index, original in originals {
    if pairs.size == returned.size { break }
    if returned[pairs.size] == original {
      pairs.push(Pair { original: index, returned: pairs.size })
    }
  }

  if pairs.size == returned.size { pairs } else { none }
}

// Pairs equal records, in order. Among look-alikes, such as empty slots, a diff may see a loss and
// an invention where records only changed in place, so pairing by position wins a tie.
fn pair_around_changes<R: Key>(originals: [R], returned: [R]) -> List<Pair> {
  var by_position = List<Pair>()
  if originals.size == returned.size {
    for index, original in originals {
      if original == returned[index] { by_position.push(Pair { original: index, returned: index }) }
    }

    // One changed record is the commonest case, and no diff could do better.
    if by_position.size == originals.size - 1 { return by_position }
  }

  by_diff = diff.items(originals, returned).filter_map(change => {
    if change is :same(before, after) {
      some(Pair { original: before, returned: after })
    } else {
      none
    }
  })

  if by_diff.size > by_position.size { by_diff } else { by_position }
}

// Pairs the equal records that are left, and returns their indexes in `returned`.
fn pair_moved<R: Key + Copy + Owned>(
  originals: [R],
  returned: [R],
  edit fates: [Fate],
  edit is_paired: [Bool],
) -> List<Size> {
  var waiting = Map<R, List<Size>>(), moved = List<Size>()
  for index in reverse unpaired(is_paired) {
    waiting.get_or_insert(returned[index], []).push(index)
  }

  for at, original in originals {
    if fates[at] is not :lost { continue }
    edit candidates = waiting.get(original) else continue
    index = candidates.pop() else continue
    fates[at] = :intact(index)
    is_paired[index] = true
    moved.push(index)
  }

  moved
}

// In each gap between anchors, pairs the missing originals with the unpaired returned records.
fn pair_altered(anchors: [Pair], edit fates: [Fate], edit is_paired: [Bool]) {
  var gap_start = Pair { original: 0, returned: 0 }
  for gap_end in anchors + [Pair { original: fates.size, returned: is_paired.size }] {
    var at = gap_start.original
    for index in gap_start.returned..gap_end.returned {
      if is_paired[index] { continue }
      at += (fates[at..gap_end.original].find(:lost) else break)
      fates[at] = :altered(index)
      is_paired[index] = true
    }

    gap_start = Pair { original: gap_end.original + 1, returned: gap_end.returned + 1 }
  }
}

fn unpaired(is_paired: [Bool]) -> List<Size> {
  var indexes = List<Size>()
  for index, paired in is_paired {
    if not paired { indexes.push(index) }
  }

  indexes
}
