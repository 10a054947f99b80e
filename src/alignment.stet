// Lines up the records that a reader returned with the originals.

import ./blame { flags_one_stretch }
import ./fate { Fate, are_faithful, is_pairing, only_equals_are_paired }
import ./pairing/altered { pair_altered }
import ./pairing/anchors { pair_in_order }
import ./pairing/moved { pair_moved }
import ./reading { Reading }

// - `fates`: one for each original record.
// - `invented`: the returned records that stand for no original, including second copies.
// - `moved`: the returned records that are intact but out of order, listed in the order of their
//   originals.
pub data Alignment { fates: List<Fate>, invented: List<Size>, moved: List<Size> }

// `intact`, `altered` and `lost` add up to the number of originals. Moved records are also intact.
pub data Counts { intact: Size, altered: Size, lost: Size, invented: Size, moved: Size }

// How many originals didn't come back intact.
pub fn Counts.loss(self) -> Int { @altered + @lost }

pub spec fn Counts.originals(self) -> Int { @intact + @altered + @lost }

pub fn Alignment.counts(self) -> Counts {
  claim result.originals() == @fates.size
  claim result.are_of(self)

  count_fates(@fates, @invented.size, @moved.size)
}

fn count_fates(fates: [Fate], invented: Size, moved: Size) -> Counts {
  intact = fates.count(fate => fate is :intact(_))
  altered = fates.count(fate => fate is :altered(_))
  Counts { intact, altered, lost: fates.size - intact - altered, invented, moved }
}

// An alignment that doesn't list the invented records, since there can be many millions of them.
// They're the returned records that aren't paired.
pub data Pairing { fates: List<Fate>, is_paired: List<Bool>, moved: List<Size> }

pub fn Pairing.counts(self) -> Counts {
  claim result.originals() == @fates.size
  claim result.add_up(@fates, @moved, @is_paired.size)

  count_fates(@fates, @is_paired.size - @fates.count(fate => fate is not :lost), @moved.size)
}

pub fn Pairing.into_alignment(take self) -> Alignment {
  claim result.fates == old @fates and result.moved == old @moved
  claim if is_pairing(old @fates, old @is_paired) { result.lists_invented((old @is_paired).size) }

  Alignment { fates: @fates, invented: unpaired(@is_paired), moved: @moved }
}

// Equal records are paired first, in order where possible. Of the rest, a returned record that's in
// a missing original's place is that record, altered.
pub fn align<R: Key + Copy + Owned>(originals: [R], reading: Reading<R>) -> Pairing {
  claim result.is_faithful(originals, reading.records)
  claim if flags_one_stretch(reading, originals) {
    every fate in result.fates {
      if fate is :altered(index) { reading.is_suspect(index) }
    }
  }

  returned = reading.records[..]
  var fates = List.filled(originals.size, Fate.lost), is_paired = List.filled(returned.size, false)
  anchors = pair_in_order(originals, reading)
  for done, anchor in anchors {
    invariant is_pairing(fates, is_paired) and only_equals_are_paired(fates, originals, returned)
    invariant every later in anchors[done..] {
      fates[later.original] is :lost and not is_paired[later.returned]
    }

    invariant is_paired.count(paired => paired) == done
    invariant every earlier in anchors[..done] { is_paired[earlier.returned] }

    fates[anchor.original] = :intact(anchor.returned)
    is_paired[anchor.returned] = true
  }

  if anchors.size == min(originals.size, returned.size) {
    return Pairing { fates, is_paired, moved: [] }
  }

  moved = pair_moved(originals, returned, edit fates, edit is_paired)
  pair_altered(anchors, edit fates, edit is_paired)
  Pairing { fates, is_paired, moved }
}

fn unpaired(is_paired: [Bool]) -> List<Size> {
  claim every index: Size {
    result.has(index) == (index < is_paired.size and not is_paired[index])
  }

  claim result.size == is_paired.size - is_paired.count(paired => paired)

  var indexes = List<Size>()
  for index, paired in is_paired {
    if not paired { indexes.push(index) }
  }

  indexes
}

pub spec fn Counts.are_of(self, alignment: Alignment) -> Bool {
  @add_up(alignment.fates, alignment.moved, @intact + @altered + alignment.invented.size)
}

pub spec fn Counts.add_up(self, fates: [Fate], moved: [Size], returned_size: Int) -> Bool {
  @intact == fates.count(fate => fate is :intact(_))
    and @altered == fates.count(fate => fate is :altered(_))
    and @lost == fates.count(fate => fate is :lost)
    and @intact + @altered + @invented == returned_size
    and @moved == moved.size
}

pub spec fn Pairing.is_faithful<R: Equal>(self, originals: [R], returned: [R]) -> Bool {
  are_faithful(@fates, @moved, originals, returned)
    and @is_paired.size == returned.size
    and is_pairing(@fates, @is_paired)
}

pub spec fn Alignment.is_faithful<R: Equal>(self, originals: [R], returned: [R]) -> Bool {
  are_faithful(@fates, @moved, originals, returned) and @lists_invented(returned.size)
}

// The invented records are just the returned ones that stand for no original.
spec fn Alignment.lists_invented(self, returned_size: Int) -> Bool {
  @fates.count(fate => fate is not :lost) + @invented.size == returned_size and every index: Size {
    @invented.has(index)
      == (index < returned_size and not any fate in @fates { fate.stands_for(index) })
  }
}
