// The first stage of pairing finds the anchors, which are the records that came back unchanged and
// in order.

import ../blame { find_lone_change, flags_one_stretch }
import ../blame_lemmas { flagged_stretch_hides_nothing }
import ../ends { Ends, find_equal_ends }
import ../reading { Reading }
import ../subsequence { is_subsequence, match_front, nothing_left_out, trim_ends }
import ./changes { pair_by_diff }
import ./pair { Pair, are_anchors, with_ends }

// Pairs equal records, in order. A diff comes last, since a long one may not be the shortest. It
// would make a plain loss or a plain insertion look like a move, or blame a record outside the
// damage.
pub fn pair_in_order<R: Key + Copy + Owned>(originals: [R], reading: Reading<R>) -> List<Pair> {
  claim are_anchors(result, originals, reading.records)
  claim if is_subsequence(reading.records, originals) { result.size == reading.records.size }
  claim if is_subsequence(originals, reading.records) { result.size == originals.size }
  claim if flags_one_stretch(reading, originals)
      and result.size < min(originals.size, reading.records.size) {
    every index in 0..reading.records.size {
      reading.is_suspect(index) or any pair in result { pair.returned == index }
    }
  }

  returned = reading.records[..]
  proof nothing_left_out(originals, returned)
  if pair_as_subsequence(originals, returned) is some(pairs) { return pairs }

  // One changed record is the commonest case, and no diff could do better.
  if find_lone_change(originals, returned) is some(changed) {
    proof flagged_stretch_hides_nothing(reading, originals)
    return List.filled_by(returned.size - 1, at => {
      index = if at < changed { at } else { at + 1 }
      Pair { original: index, returned: index }
    })
  }

  // The equal ends are paired first, so that an inserted stretch stays in one piece.
  ends = find_equal_ends(originals, returned)
  before = ends.middle_of(originals)
  after = ends.middle_of(returned)
  proof trim_ends(originals, returned, ends.front, ends.back)
  if pair_as_subsequence(after, before) is some(pairs) {
    middle = pairs.map(pair => Pair { original: pair.returned, returned: pair.original })
    return with_ends(middle, ends, originals, returned)
  }

  if every index in ends.front..returned.size - ends.back { reading.is_suspect(index) } {
    return with_ends(pair_around_changes(before, after), ends, originals, returned)
  }

  pair_around_changes(originals, returned)
}

// Pairs all of the returned records, if they're just the originals with some left out.
fn pair_as_subsequence<R: Equal>(originals: [R], returned: [R]) -> List<Pair>? {
  claim (result is not none) == is_subsequence(returned, originals)
  claim if result is some(found) {
    found.size == returned.size and are_anchors(found, originals, returned)
  }

  if returned.size > originals.size { return none }

  var pairs = List<Pair>()
  for index, original in originals {
    invariant every pair in pairs { pair.original < index and pair.returned < pairs.size }
    invariant is_subsequence(returned, originals)
      == is_subsequence(returned[pairs.size..], originals[index..])

    if pairs.size == returned.size { break }
    if returned[pairs.size] == original {
      proof match_front(returned[pairs.size..], originals[index..])
      pairs.push(Pair { original: index, returned: pairs.size })
    } else if originals.size - index <= returned.size - pairs.size {
      return none
    }
  }

  if pairs.size == returned.size { pairs } else { none }
}

// Pairs equal records, in order. Among look-alikes, such as empty slots, a diff may see a loss and
// an invention where records only changed in place, so pairing by position wins a tie.
fn pair_around_changes<R: Key + Copy + Owned>(originals: [R], returned: [R]) -> List<Pair> {
  claim are_anchors(result, originals, returned)

  var by_position = List<Pair>()
  if originals.size == returned.size {
    for index, original in originals {
      if original == returned[index] { by_position.push(Pair { original: index, returned: index }) }
    }
  }

  by_diff = pair_by_diff(originals, returned)
  if by_diff.size > by_position.size { by_diff } else { by_position }
}
