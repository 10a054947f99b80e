import ./alignment { Counts }
import ./damage { Damage }
import ./fate { Fate }
import ./span { Span }

// A valid encoding, and the records that it holds, in the order that its reader returns them.
//
// `spans` says which bytes belong to each record, including its own length and checksum. They may
// overlap, and leave out bytes such as a file's header.
pub data Sample<R: Owned> { encoding: List<u8>, records: List<R>, spans: List<Span>? = none }

// Counts the records that were altered or lost although the damage didn't hit them. Without spans,
// the damage is taken to hit one record.
//
// An alignment only guesses which of two equal records was lost. So this takes it to be one that
// was hit, unless the order of the returned records rules that out.
pub fn count_extra_loss<R: Key + Copy + Owned>(
  sample: Sample<R>,
  damage: Damage,
  fates: [Fate],
  counts: Counts,
) -> Size {
  spans = sample.spans else return max(counts.loss() - 1, 0)
  if counts.loss() == 0 { return 0 }
  if counts.intact == 0 { return spans.count(span => not damage.hits(span)) }

  is_hit = spans.map(span => damage.hits(span))
  (missing, excused) = count_missing(sample.records, is_hit, fates)
  if excused == 0 or counts.altered + counts.invented + counts.moved > 0 {
    return missing - excused
  }

  var returned = List<R>()
  for index, fate in fates {
    if fate is :intact(_) { returned.push(sample.records[index]) }
  }

  is_hit.count(hit => not hit) - (returned.size - fewest_hit(sample.records, is_hit, returned))
}

// Counts the originals that weren't hit but don't seem intact, and how many of those are made up
// for by an equal one that was hit but does.
fn count_missing<R: Key + Copy + Owned>(
  originals: [R],
  is_hit: [Bool],
  fates: [Fate],
) -> (Size, Size) {
  var survivors = Map<R, Int>()
  for index, fate in fates {
    if fate is :intact(_) and is_hit[index] { survivors.increment(originals[index]) }
  }

  var missing = 0, excused = 0
  for index, fate in fates {
    if fate is :intact(_) or is_hit[index] { continue }
    missing += 1
    if edit survivors.get(originals[index]) is some(left) and left > 0 {
      left -= 1
      excused += 1
    }
  }

  (missing, excused)
}

// `returned` is the originals with some left out. Returns how few of them can be ones that were
// hit.
fn fewest_hit<R: Equal>(originals: [R], is_hit: [Bool], returned: [R]) -> Size {
  // Outside the damage it's best to match all that can be. That usually leaves nothing to search.
  var start = 0, end = originals.size, from = 0, to = returned.size
  while start < end and not is_hit[start] {
    if from < to and returned[from] == originals[start] { from += 1 }
    start += 1
  }

  while start < end and not is_hit[end - 1] {
    if from < to and returned[to - 1] == originals[end - 1] { to -= 1 }
    end -= 1
  }

  if not is_hit[start..end].has(false) { return to - from }
  search_fewest_hit(originals[start..end], is_hit[start..end], returned[from..to])
}

// The same, by allowing one more hit record on each pass until that's enough.
fn search_fewest_hit<R: Equal>(originals: [R], is_hit: [Bool], returned: [R]) -> Size {
  // How many of `returned` the last pass had matched when it came to each original.
  var reached = List<Size?>.filled(originals.size, none)
  for allowed in 0..=returned.size {
    var matched: Size = 0
    for at, original in originals {
      with_one_fewer = replace(edit reached[at], matched)
      next = (if is_hit[at] { with_one_fewer } else { some(matched) }) else continue
      if next < returned.size and returned[next] == original { matched = max(matched, next + 1) }
    }

    if matched == returned.size { return allowed }
  }

  panic("the returned records are among the originals, in order")
}
