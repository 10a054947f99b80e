// The first stage of pairing finds the anchors, which are the records that came back unchanged and
// in order.

import ../blame { find_lone_change, flags_one_stretch }
import ../blame_lemmas { flagged_stretch_hides_nothing }
import ../ends { Ends, find_equal_ends }
import ../reading { Reading }
import ../subsequence { find_places, is_subsequence, nothing_left_out, trim_ends }
import ./changes { pair_by_diff }
import ./pair { Pair, are_anchors, with_ends }

// Pairs equal records, in order, by the first of five ways that fits. The two that diff come last,
// since a long diff may not be the shortest. It would make a plain loss or a plain insertion look
// like a move, or blame a record outside the damage.
pub fn pair_in_order<R: Key + Copy + Owned>(originals: [R], reading: Reading<R>) -> List<Pair> {
  claim are_anchors(result, originals, reading.records)
  claim if is_subsequence(reading.records, originals) { result.size == reading.records.size }
  claim if is_subsequence(originals, reading.records) { result.size == originals.size }
  claim if flags_one_stretch(reading, originals)
      and result.size < min(originals.size, reading.records.size) {
    every index in 0..reading.records.size {
      reading.is_suspect(index) or any pair in result { pair.returned == index }
    }
  }

  returned = reading.records[..]
  proof nothing_left_out(originals, returned)
  proof flagged_stretch_hides_nothing(reading, originals)
  if pair_if_only_lost(originals, returned) is some(pairs) { return pairs }
  if pair_if_lone_change(originals, returned) is some(pairs) { return pairs }

  ends = find_equal_ends(originals, returned)
  pair_if_only_inserted(originals, returned, ends)
    else pair_if_flagged_between(originals, reading, ends)
    else pair_by_diff_or_position(originals, returned)
}

// The reading is the originals with some left out.
fn pair_if_only_lost<R: Equal>(originals: [R], returned: [R]) -> List<Pair>? {
  claim (result is not none) == is_subsequence(returned, originals)
  claim if result is some(pairs) {
    pairs.size == returned.size and are_anchors(pairs, originals, returned)
  }

  places = try find_places(part: returned, whole: originals)
  List.filled_by(places.size, index => Pair { original: places[index], returned: index })
}

// One record changed in its own place. That's the commonest case, and no diff could do better.
fn pair_if_lone_change<R: Equal>(originals: [R], returned: [R]) -> List<Pair>? {
  changed = try find_lone_change(originals, returned)
  List.filled_by(returned.size - 1, at => {
    index = if at < changed { at } else { at + 1 }
    Pair { original: index, returned: index }
  })
}

// The reading is the originals with others among them. The equal ends are paired first, so that an
// inserted stretch stays in one piece.
fn pair_if_only_inserted<R: Equal>(originals: [R], returned: [R], ends: Ends) -> List<Pair>? {
  proved require ends.are_equal_in(originals, returned)
  claim if is_subsequence(originals, returned) { result is not none }
  claim if result is some(pairs) {
    pairs.size == originals.size and are_anchors(pairs, originals, returned)
  }

  proof trim_ends(originals, returned, ends.front, ends.back)
  places = try find_places(part: ends.middle_of(originals), whole: ends.middle_of(returned))
  middle = List.filled_by(places.size, at => Pair { original: at, returned: places[at] })
  with_ends(middle, ends, originals, returned)
}

// The reader warned about every record between the equal ends, so only those are diffed.
fn pair_if_flagged_between<R: Key + Copy + Owned>(
  originals: [R],
  reading: Reading<R>,
  ends: Ends,
) -> List<Pair>? {
  proved require ends.are_equal_in(originals, reading.records)

  returned = reading.records[..]
  if any index in ends.front..returned.size - ends.back { not reading.is_suspect(index) } {
    return none
  }

  middle = pair_by_diff_or_position(ends.middle_of(originals), ends.middle_of(returned))
  with_ends(middle, ends, originals, returned)
}

// This fits any reading. Among look-alikes, such as empty slots, a diff may see a loss and
// an invention where records only changed in place, so pairing by position wins a tie.
fn pair_by_diff_or_position<R: Key + Copy + Owned>(originals: [R], returned: [R]) -> List<Pair> {
  claim are_anchors(result, originals, returned)

  var by_position = List<Pair>()
  if originals.size == returned.size {
    for index, original in originals {
      if original == returned[index] { by_position.push(Pair { original: index, returned: index }) }
    }
  }

  by_diff = pair_by_diff(originals, returned)
  if by_diff.size > by_position.size { by_diff } else { by_position }
}
