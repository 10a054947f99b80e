// Lines up the records that a reader returned with the originals, and counts what became of them.

import ./fate { Fate, are_faithful, is_pairing, share_no_record }
import ./pairing { blames_only_the_stretch, pair_records }
import ./reading { Reading }

// - `fates`: one for each original record.
// - `invented`: the returned records that stand for no original, including second copies.
// - `moved`: the returned records that are intact but out of order, listed in the order of their
//   originals.
pub data Alignment { fates: List<Fate>, invented: List<Size>, moved: List<Size> }

// `intact`, `altered` and `lost` add up to the number of originals. Moved records are also intact.
pub data Counts { intact: Size, altered: Size, lost: Size, invented: Size, moved: Size }

// How many originals didn't come back intact.
pub fn Counts.loss(self) -> Int { @altered + @lost }

pub fn align<R: Key + Copy + Owned>(originals: [R], reading: Reading<R>) -> Alignment {
  claim result.is_faithful(originals, reading.records)
  claim blames_only_the_stretch(result.fates, originals, reading)

  (fates, moved) = pair_records(originals, reading)
  Alignment { fates, invented: list_invented(fates, reading.records.size), moved }
}

// The indexes of the returned records that no fate names.
pub fn list_invented(fates: [Fate], returned_size: Size) -> List<Size> {
  // No list is longer than this. The proof of `judge` needs the limit to know that this returns.
  proved require returned_size <= 1 << 48
  proved require share_no_record(fates)
  proved require every fate in fates {
    if fate is :intact(index) | :altered(index) { index < returned_size }
  }

  claim are_invented(result, fates, returned_size)

  var is_paired = List.filled(returned_size, false)
  for done, fate in fates {
    invariant is_pairing(fates[..done], is_paired)

    if fate is :intact(index) | :altered(index) { is_paired[index] = true }
  }

  unpaired(is_paired)
}

fn unpaired(is_paired: [Bool]) -> List<Size> {
  claim every index: Size {
    result.has(index) == (index < is_paired.size and not is_paired[index])
  }

  claim result.size == is_paired.size - is_paired.count(paired => paired)

  var indexes = List<Size>()
  for index, paired in is_paired {
    if not paired { indexes.push(index) }
  }

  indexes
}

pub fn Alignment.counts(self) -> Counts {
  claim result.originals() == @fates.size
  claim result.are_of(self)

  count_fates(@fates, @invented.size, @moved.size)
}

pub fn count_fates(fates: [Fate], invented: Size, moved: Size) -> Counts {
  intact = fates.count(fate => fate is :intact(_))
  altered = fates.count(fate => fate is :altered(_))
  Counts { intact, altered, lost: fates.size - intact - altered, invented, moved }
}

pub spec fn Counts.originals(self) -> Int { @intact + @altered + @lost }

pub spec fn Counts.are_of(self, alignment: Alignment) -> Bool {
  @add_up(alignment.fates, alignment.moved, @intact + @altered + alignment.invented.size)
}

// The package's claims all use `are_of`. This has a name of its own since callers' claims can use
// it.
pub spec fn Counts.add_up(self, fates: [Fate], moved: [Size], returned_size: Int) -> Bool {
  @intact == fates.count(fate => fate is :intact(_))
    and @altered == fates.count(fate => fate is :altered(_))
    and @lost == fates.count(fate => fate is :lost)
    and @intact + @altered + @invented == returned_size
    and @moved == moved.size
}

pub spec fn Alignment.is_faithful<R: Equal>(self, originals: [R], returned: [R]) -> Bool {
  are_faithful(@fates, @moved, originals, returned)
    and are_invented(@invented, @fates, returned.size)
}

// `invented` has just the returned records that stand for no original.
pub spec fn are_invented(invented: [Size], fates: [Fate], returned_size: Int) -> Bool {
  fates.count(fate => fate is not :lost) + invented.size == returned_size and every index: Size {
    invented.has(index)
      == (index < returned_size and not any fate in fates { fate.stands_for(index) })
  }
}
