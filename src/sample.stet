import ./alignment { Fate }
import ./damage { Damage }
import ./span { Span }

// A valid encoding, and the records that it holds, in the order that its reader returns them.
//
// `spans` says which bytes belong to each record, including its own length and checksum. They may
// overlap, and leave out bytes such as a file's header.
pub data Sample<R: Owned> { encoding: List<u8>, records: List<R>, spans: List<Span>? = none }

// Counts the records that were altered or lost although the damage didn't hit them. Without spans,
// the damage is taken to hit one record.
pub fn count_extra_loss<R: Key + Copy + Owned>(
  sample: Sample<R>,
  damage: Damage,
  fates: [Fate],
) -> Size {
  spans = sample.spans else return max(fates.count(fate => fate is not :intact(_)) - 1, 0)

  // An alignment can't tell which of two equal records was lost. So one that was hit but seems
  // intact makes up for an equal one that wasn't hit but seems lost.
  var survivors = Map<R, Int>()
  for index, fate in fates {
    if fate is :intact(_) and damage.hits(spans[index]) {
      survivors.increment(sample.records[index])
    }
  }

  var extra_loss = 0
  for index, fate in fates {
    if fate is :intact(_) or damage.hits(spans[index]) { continue }
    if edit survivors.get(sample.records[index]) is some(left) and left > 0 {
      left -= 1
    } else {
      extra_loss += 1
    }
  }

  extra_loss
}
