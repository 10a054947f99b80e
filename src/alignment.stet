// Lines up the records that a reader returned with the originals.

import ./blame { find_lone_change, flags_one_stretch }
import ./blame_lemmas { flagged_stretch_hides_nothing }
import ./changes { find_changes }
import ./ends { Ends, find_equal_ends }
import ./reading { Reading }
import ./subsequence { is_subsequence, match_front, nothing_left_out, trim_ends }

// What became of an original record. The number is an index into the returned records.
pub type Fate = intact(Size) | altered(Size) | lost

// - `fates`: one for each original record.
// - `invented`: the returned records that stand for no original, including second copies.
// - `moved`: the returned records that are intact but out of order.
pub data Alignment { fates: List<Fate>, invented: List<Size>, moved: List<Size> }

// `intact`, `altered` and `lost` add up to the number of originals. Moved records are also intact.
pub data Counts { intact: Size, altered: Size, lost: Size, invented: Size, moved: Size }

// How many originals didn't come back intact.
pub fn Counts.loss(self) -> Int { @altered + @lost }

pub spec fn Counts.originals(self) -> Int { @intact + @altered + @lost }

pub fn Alignment.counts(self) -> Counts {
  claim result.originals() == @fates.size
  claim result.are_of(self)

  count_fates(@fates, @invented.size, @moved.size)
}

fn count_fates(fates: [Fate], invented: Size, moved: Size) -> Counts {
  intact = fates.count(fate => fate is :intact(_))
  altered = fates.count(fate => fate is :altered(_))
  Counts { intact, altered, lost: fates.size - intact - altered, invented, moved }
}

// An alignment that doesn't list the invented records, since there can be many millions of them.
// They're the returned records that aren't paired.
pub data Pairing { fates: List<Fate>, is_paired: List<Bool>, moved: List<Size> }

pub fn Pairing.counts(self) -> Counts {
  claim result.originals() == @fates.size
  claim result.add_up(@fates, @moved, @is_paired.size)

  count_fates(@fates, @is_paired.size - @fates.count(fate => fate is not :lost), @moved.size)
}

pub fn Pairing.into_alignment(take self) -> Alignment {
  claim result.fates == old @fates and result.moved == old @moved
  claim if is_pairing(old @fates, old @is_paired) { result.lists_invented((old @is_paired).size) }

  Alignment { fates: @fates, invented: unpaired(@is_paired), moved: @moved }
}

// The indexes of an original and of a returned record.
data Pair { original: Size, returned: Size }

// Equal records are paired first, in order where possible. Of the rest, a returned record that's in
// a missing original's place is that record, altered.
pub fn align<R: Key + Copy + Owned>(originals: [R], reading: Reading<R>) -> Pairing {
  claim result.is_faithful(originals, reading.records)
  claim if flags_one_stretch(reading, originals) {
    every fate in result.fates {
      if fate is :altered(index) { reading.is_suspect(index) }
    }
  }

  returned = reading.records[..]
  var fates = List.filled(originals.size, Fate.lost), is_paired = List.filled(returned.size, false)
  anchors = pair_in_order(originals, reading)
  for done, anchor in anchors {
    invariant is_pairing(fates, is_paired) and only_equals_are_paired(fates, originals, returned)
    invariant every later in anchors[done..] {
      fates[later.original] is :lost and not is_paired[later.returned]
    }

    invariant is_paired.count(paired => paired) == done
    invariant every earlier in anchors[..done] { is_paired[earlier.returned] }

    fates[anchor.original] = :intact(anchor.returned)
    is_paired[anchor.returned] = true
  }

  if anchors.size == min(originals.size, returned.size) {
    return Pairing { fates, is_paired, moved: [] }
  }

  moved = pair_moved(originals, returned, edit fates, edit is_paired)
  pair_altered(anchors, edit fates, edit is_paired)
  Pairing { fates, is_paired, moved }
}

// Pairs equal records, in order. A diff comes last, since a long one may not be the shortest. It
// would make a plain loss or a plain insertion look like a move, or blame a record outside the
// damage.
fn pair_in_order<R: Key + Copy + Owned>(originals: [R], reading: Reading<R>) -> List<Pair> {
  claim are_anchors(result, originals, reading.records)
  claim if is_subsequence(reading.records, originals) { result.size == reading.records.size }
  claim if is_subsequence(originals, reading.records) { result.size == originals.size }
  claim if flags_one_stretch(reading, originals)
      and result.size < min(originals.size, reading.records.size) {
    every index in 0..reading.records.size {
      reading.is_suspect(index) or any pair in result { pair.returned == index }
    }
  }

  returned = reading.records[..]
  proof nothing_left_out(originals, returned)
  if pair_as_subsequence(originals, returned) is some(pairs) { return pairs }

  // One changed record is the commonest case, and no diff could do better.
  if find_lone_change(originals, returned) is some(changed) {
    proof flagged_stretch_hides_nothing(reading, originals)
    return List.filled_by(returned.size - 1, at => {
      index = if at < changed { at } else { at + 1 }
      Pair { original: index, returned: index }
    })
  }

  // The equal ends are paired first, so that an inserted stretch stays in one piece.
  ends = find_equal_ends(originals, returned)
  before = ends.middle_of(originals)
  after = ends.middle_of(returned)
  proof trim_ends(originals, returned, ends.front, ends.back)
  if pair_as_subsequence(after, before) is some(pairs) {
    middle = pairs.map(pair => Pair { original: pair.returned, returned: pair.original })
    return with_ends(middle, ends, originals, returned)
  }

  if every index in ends.front..returned.size - ends.back { reading.is_suspect(index) } {
    return with_ends(pair_around_changes(before, after), ends, originals, returned)
  }

  pair_around_changes(originals, returned)
}

// Adds the pairs at the ends to the ones that were found for the records between them.
fn with_ends<R: Equal>(middle: [Pair], ends: Ends, originals: [R], returned: [R]) -> List<Pair> {
  proved require ends.are_equal_in(originals, returned)
  proved require are_anchors(middle, ends.middle_of(originals), ends.middle_of(returned))
  claim are_anchors(result, originals, returned)
  claim result.size == ends.front + middle.size + ends.back
  claim every index in 0..returned.size {
    ends.front <= index < returned.size - ends.back or any pair in result { pair.returned == index }
  }

  size = ends.front + middle.size + ends.back
  List.filled_by(size, at => {
    if at < ends.front {
      Pair { original: at, returned: at }
    } else if at < ends.front + middle.size {
      pair = middle[at - ends.front]
      Pair { original: ends.front + pair.original, returned: ends.front + pair.returned }
    } else {
      Pair { original: originals.size - size + at, returned: returned.size - size + at }
    }
  })
}

// Pairs all of the returned records, if they're just the originals with some left out.
fn pair_as_subsequence<R: Equal>(originals: [R], returned: [R]) -> List<Pair>? {
  claim (result is not none) == is_subsequence(returned, originals)
  claim if result is some(found) {
    found.size == returned.size and are_anchors(found, originals, returned)
  }

  if returned.size > originals.size { return none }

  var pairs = List<Pair>()
  for index, original in originals {
    invariant every pair in pairs { pair.original < index and pair.returned < pairs.size }
    invariant is_subsequence(returned, originals)
      == is_subsequence(returned[pairs.size..], originals[index..])

    if pairs.size == returned.size { break }
    if returned[pairs.size] == original {
      proof match_front(returned[pairs.size..], originals[index..])
      pairs.push(Pair { original: index, returned: pairs.size })
    } else if originals.size - index <= returned.size - pairs.size {
      return none
    }
  }

  if pairs.size == returned.size { pairs } else { none }
}

// Pairs equal records, in order. Among look-alikes, such as empty slots, a diff may see a loss and
// an invention where records only changed in place, so pairing by position wins a tie.
fn pair_around_changes<R: Key + Copy + Owned>(originals: [R], returned: [R]) -> List<Pair> {
  claim are_anchors(result, originals, returned)

  var by_position = List<Pair>()
  if originals.size == returned.size {
    for index, original in originals {
      if original == returned[index] { by_position.push(Pair { original: index, returned: index }) }
    }
  }

  by_diff = pair_by_diff(originals, returned)
  if by_diff.size > by_position.size { by_diff } else { by_position }
}

// `diff.items` has no claims, so each pair that it proposes is checked.
fn pair_by_diff<R: Key + Copy + Owned>(originals: [R], returned: [R]) -> List<Pair> {
  claim are_anchors(result, originals, returned)

  var pairs = List<Pair>(), next = Pair { original: 0, returned: 0 }
  for change in find_changes(originals, returned) {
    invariant every pair in pairs {
      pair.original < next.original and pair.returned < next.returned
    }

    :same(before, after) = change else continue
    if before < next.original or after < next.returned or originals[before] != returned[after] {
      panic("a diff pairs equal records, in order")
    }

    pairs.push(Pair { original: before, returned: after })
    next = Pair { original: before + 1, returned: after + 1 }
  }

  pairs
}

// Pairs the equal records that are left, and returns their indexes in `returned`.
fn pair_moved<R: Key + Copy + Owned>(
  originals: [R],
  returned: [R],
  edit fates: [Fate],
  edit is_paired: [Bool],
) -> List<Size> {
  proved require is_pairing(fates, is_paired) and is_paired.size == returned.size
  proved require only_equals_are_paired(fates, originals, returned)
  claim is_pairing(fates, is_paired) and only_equals_are_paired(fates, originals, returned)
  claim every index, paired in old is_paired {
    if paired { is_paired[index] }
  }

  claim every at, fate in fates {
    every index, paired in is_paired {
      if fate is :lost and not paired { returned[index] != originals[at] }
    }
  }

  // The originals are the ones that wait, since the returned records can be far too many.
  var waiting = index_lost(originals, returned, fates, is_paired), moved = List<Pair>()
  for index, record in returned {
    invariant is_pairing(fates, is_paired) and only_equals_are_paired(fates, originals, returned)
    invariant are_waiting(waiting, originals, returned, fates, is_paired, 0)
    invariant every at, fate in fates {
      every done in 0..index {
        if fate is :lost and not is_paired[done] { returned[done] != originals[at] }
      }
    }

    if is_paired[index] { continue }

    // This saves hashing the rest of a long run.
    if index > 0 and not is_paired[index - 1] and returned[index - 1] == record { continue }

    edit candidates = waiting.get(record) else continue
    at = candidates.pop() else continue
    fates[at] = :intact(index)
    is_paired[index] = true
    moved.push(Pair { original: at, returned: index })
  }

  moved.sort_by_int(pair => pair.original)
  moved.map(pair => pair.returned)
}

// Lists the lost originals under their values.
fn index_lost<R: Key + Copy + Owned>(
  originals: [R],
  returned: [R],
  fates: [Fate],
  is_paired: [Bool],
) -> Map<R, List<Size>> {
  proved require fates.size == originals.size and is_paired.size == returned.size
  claim are_waiting(result, originals, returned, fates, is_paired, 0)

  // If the reader stopped early, it's faster to list just the few that an unpaired record equals.
  is_short = returned.size < originals.size
  var spare = Set<R>(), waiting = Map<R, List<Size>>()
  if is_short {
    for index, record in returned {
      invariant every done in 0..index { is_paired[done] or spare.has(returned[done]) }

      if not is_paired[index] { spare.add(record) }
    }
  }

  for at in reverse 0..fates.size {
    invariant are_waiting(waiting, originals, returned, fates, is_paired, at)

    if fates[at] is :lost and (not is_short or spare.has(originals[at])) {
      waiting.get_or_insert(originals[at], []).push(at)
    }
  }

  waiting
}

// In each gap between anchors, pairs the missing originals with the unpaired returned records.
fn pair_altered(anchors: [Pair], edit fates: [Fate], edit is_paired: [Bool]) {
  proved require is_pairing(fates, is_paired)
  claim is_pairing(fates, is_paired)
    and only_adds_altered(old fates, fates, old is_paired, is_paired)

  var gap_start = Pair { original: 0, returned: 0 }
  for gap_end in anchors + [Pair { original: fates.size, returned: is_paired.size }] {
    var at = gap_start.original
    for index in gap_start.returned..gap_end.returned {
      if is_paired[index] { continue }
      at += (fates[at..gap_end.original].find(:lost) else break)
      fates[at] = :altered(index)
      is_paired[index] = true
    }

    gap_start = Pair { original: gap_end.original + 1, returned: gap_end.returned + 1 }
  }
}

fn unpaired(is_paired: [Bool]) -> List<Size> {
  claim every index: Size {
    result.has(index) == (index < is_paired.size and not is_paired[index])
  }

  claim result.size == is_paired.size - is_paired.count(paired => paired)

  var indexes = List<Size>()
  for index, paired in is_paired {
    if not paired { indexes.push(index) }
  }

  indexes
}

pub spec fn Counts.are_of(self, alignment: Alignment) -> Bool {
  @add_up(alignment.fates, alignment.moved, @intact + @altered + alignment.invented.size)
}

pub spec fn Counts.add_up(self, fates: [Fate], moved: [Size], returned_size: Int) -> Bool {
  @intact == fates.count(fate => fate is :intact(_))
    and @altered == fates.count(fate => fate is :altered(_))
    and @lost == fates.count(fate => fate is :lost)
    and @intact + @altered + @invented == returned_size
    and @moved == moved.size
}

pub spec fn Pairing.is_faithful<R: Equal>(self, originals: [R], returned: [R]) -> Bool {
  are_faithful(@fates, @moved, originals, returned)
    and @is_paired.size == returned.size
    and is_pairing(@fates, @is_paired)
}

pub spec fn Alignment.is_faithful<R: Equal>(self, originals: [R], returned: [R]) -> Bool {
  are_faithful(@fates, @moved, originals, returned) and @lists_invented(returned.size)
}

// The invented records are just the returned ones that stand for no original.
spec fn Alignment.lists_invented(self, returned_size: Int) -> Bool {
  @fates.count(fate => fate is not :lost) + @invented.size == returned_size and every index: Size {
    @invented.has(index)
      == (index < returned_size and not any fate in @fates { fate.stands_for(index) })
  }
}

// Each original has one fate, and the records bear it out.
spec fn are_faithful<R: Equal>(
  fates: [Fate],
  moved: [Size],
  originals: [R],
  returned: [R],
) -> Bool {
  if fates.size != originals.size { return false }

  fates_are_true = every at, fate in fates {
    match fate {
      :intact(index) => index < returned.size and returned[index] == originals[at]
      :altered(index) => index < returned.size and returned[index] != originals[at]
      :lost => true
    }
  }

  // If an original isn't intact, any copy of it that came back is another, equal original.
  no_survivor_is_missed = every at, fate in fates {
    every index, record in returned {
      if fate is not :intact(_) and record == originals[at] { fates.has(:intact(index)) }
    }
  }

  // True records that came back in order are never made to look wrong.
  loss_is_only_loss = if is_subsequence(returned, originals) {
    fates.count(fate => fate is not :lost) == returned.size
      and moved.size == 0
      and every fate in fates { fate is not :altered(_) }
  } else {
    true
  }

  // Nor are they if all came back in order, with others among them.
  gain_is_only_gain = if is_subsequence(originals, returned) {
    moved.size == 0 and every fate in fates { fate is :intact(_) }
  } else {
    true
  }

  fates_are_true
    and loss_is_only_loss
    and gain_is_only_gain
    and no_survivor_is_missed
    and share_no_record(fates)
}

spec fn Fate.stands_for(self, index: Int) -> Bool {
  match self {
    :intact(own) | :altered(own) => own == index
    :lost => false
  }
}

spec fn share_no_record(fates: [Fate]) -> Bool {
  every at, fate in fates {
    every other in 0..fates.size {
      if fate is :intact(index) | :altered(index) and other != at {
        not fates[other].stands_for(index)
      }
    }
  }
}

// The pairs are of equal records, and are in order on both sides.
spec fn are_anchors<R: Equal>(pairs: [Pair], originals: [R], returned: [R]) -> Bool {
  every at, pair in pairs {
    pair.original < originals.size
      and pair.returned < returned.size
      and originals[pair.original] == returned[pair.returned]
      and every earlier in 0..at {
        pairs[earlier].original < pair.original and pairs[earlier].returned < pair.returned
      }
  }
}

// `is_paired` marks just the returned records that the fates name, and none is named twice.
spec fn is_pairing(fates: [Fate], is_paired: [Bool]) -> Bool {
  share_no_record(fates)
    and fates.count(fate => fate is not :lost) == is_paired.count(paired => paired)
    and every fate in fates {
      if fate is :intact(index) | :altered(index) { index < is_paired.size and is_paired[index] }
    }
    and every index, paired in is_paired {
      if paired {
        any fate in fates { fate.stands_for(index) }
      }
    }
}

spec fn only_equals_are_paired<R: Equal>(fates: [Fate], originals: [R], returned: [R]) -> Bool {
  fates.size == originals.size and every at, fate in fates {
    fate is :lost
      or (fate is :intact(index) and index < returned.size and returned[index] == originals[at])
  }
}

// `waiting` has lost originals from `start` on, under their values, with the first ones last. It
// has every one that an unpaired record equals.
spec fn are_waiting<R: Key + Owned>(
  waiting: Map<R, List<Size>>,
  originals: [R],
  returned: [R],
  fates: [Fate],
  is_paired: [Bool],
  start: Int,
) -> Bool {
  fates.size == originals.size
    and is_paired.size == returned.size
    and 0 <= start
    and every record, positions in waiting {
      every place, at in positions {
        start <= at < originals.size
          and fates[at] is :lost
          and originals[at] == record
          and every earlier in 0..place { positions[earlier] > at }
      }
    }
    and every at in start..originals.size {
      every index, record in returned {
        if fates[at] is :lost and not is_paired[index] and record == originals[at] {
          waiting.get(record) is some(positions) and positions.has(at)
        }
      }
    }
}

// Each fate is as it was, or has gone from lost to altered, with a record that was unpaired.
spec fn only_adds_altered(
  before: [Fate],
  after: [Fate],
  was_paired: [Bool],
  is_paired: [Bool],
) -> Bool {
  before.size == after.size
    and was_paired.size == is_paired.size
    and every index, paired in was_paired {
      if paired { is_paired[index] }
    }
    and every at, fate in after {
      fate == before[at]
        or (before[at] is :lost
          and fate is :altered(index)
          and index < was_paired.size
          and not was_paired[index])
    }
}
