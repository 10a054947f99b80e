// Pairs the records that a reader returned with the originals, in three stages. Each has a module
// in pairing/.

import ./blame { flags_one_stretch }
import ./fate { Fate, are_faithful, is_pairing, only_equals_are_paired }
import ./pairing/altered { pair_altered }
import ./pairing/anchors { pair_in_order }
import ./pairing/moved { pair_moved }
import ./reading { Reading }

// Returns the fate of each original, and the indexes of the returned records that moved.
//
// Equal records are paired first, in order where possible. Of the rest, a returned record that's in
// a missing original's place is that record, altered.
pub fn pair_records<R: Key + Copy + Owned>(
  originals: [R],
  reading: Reading<R>,
) -> (List<Fate>, List<Size>) {
  claim are_faithful(result.0, result.1, originals, reading.records)
  claim blames_only_the_stretch(result.0, originals, reading)

  returned = reading.records[..]
  var fates = List.filled(originals.size, Fate.lost), is_paired = List.filled(returned.size, false)
  anchors = pair_in_order(originals, reading)
  for done, anchor in anchors {
    invariant is_pairing(fates, is_paired) and only_equals_are_paired(fates, originals, returned)
    invariant every later in anchors[done..] {
      fates[later.original] is :lost and not is_paired[later.returned]
    }

    invariant is_paired.count(paired => paired) == done
    invariant every earlier in anchors[..done] { is_paired[earlier.returned] }

    fates[anchor.original] = :intact(anchor.returned)
    is_paired[anchor.returned] = true
  }

  if anchors.size == min(originals.size, returned.size) { return (fates, []) }

  moved = pair_moved(originals, returned, edit fates, edit is_paired)
  pair_altered(anchors, edit fates, edit is_paired)
  (fates, moved)
}

// If the reader warned about all of one stretch, no other record stands for an altered original.
pub spec fn blames_only_the_stretch<R: Equal + Owned>(
  fates: [Fate],
  originals: [R],
  reading: Reading<R>,
) -> Bool {
  not flags_one_stretch(reading, originals) or every fate in fates {
    if fate is :altered(index) { reading.is_suspect(index) }
  }
}
