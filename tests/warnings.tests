// Builds readings whose wrong records are known, and checks which of them a warning excuses.

import damagemap { Outcome, Reading }
import random
import ./formats { examine_scripted, of_records }
import ./helpers { can_be_picked }

// With so few values, equal records are common.
type Record = u8 where it <= 2
type Records = List<Record> where it.size <= 5

// A record that came back, and whether the reader warned about it.
data Returned { record: Record, is_suspect: Bool }
type Returns = List<Returned> where it.size <= 4

fn outcome_of(originals: [Record], returned: [Returned]) -> Outcome {
  var reading = Reading<Record>()
  for one in returned {
    if one.is_suspect { reading.add_suspect(one.record, "bad") } else { reading.add(one.record) }
  }

  examine_scripted(of_records(originals), reading).trial.outcome
}

test "one changed record is silent corruption unless it has a warning of its own" (
  before: Returns,
  original: Record,
  changed: Returned,
  after: Returns,
) {
  if changed.record == original { return }
  originals = before.map(one => one.record) + [original] + after.map(one => one.record)
  expect outcome_of(originals, before + [changed] + after)
    == if changed.is_suspect { :flagged_corruption } else { :silent_corruption }
}

test "nor is it excused by a warning about another, wherever the reader stops" (
  before: Returns,
  original: Record,
  changed: Record,
  after: Returns,
  unread: Records,
) {
  originals = before.map(one => one.record) + [original] + after.map(one => one.record) + unread
  returned = before + [Returned { record: changed, is_suspect: false }] + after
  expect (outcome_of(originals, returned) is :silent_corruption)
    == not can_be_picked(returned.map(one => one.record), originals)
}

fn marked(records: [Record], is_suspect: Bool) -> List<Returned> {
  records.map(record => Returned { record, is_suspect })
}

test "a reader that warns about all that it makes of a damaged stretch is never silent" (
  before: Records,
  damaged: Records,
  garbage: Records,
  after: Records,
) {
  returned = marked(before, false) + marked(garbage, true) + marked(after, false)
  expect outcome_of(before + damaged + after, returned) != :silent_corruption
}

// Past 500 changes, a diff may not be the shortest. Some true records have warnings here too.
test "nor is it if the stretch is long, and only records with warnings get the blame" (seed: Int) {
  var rng = random.new(seed)
  values = 2 + rng.below(255)
  originals = List.filled_by(3000, _ => rng.below(values))
  start = rng.below(2000)
  end = start + 500 + rng.below(500)
  garbage = List.filled_by(end - start - 20 + rng.below(41), _ => rng.below(values))

  var reading = Reading<Int>()
  for at, record in originals[..start] + garbage + originals[end..] {
    if start <= at < start + garbage.size or rng.below(100) == 0 {
      reading.add_suspect(record, "bad")
    } else {
      reading.add(record)
    }
  }

  found = examine_scripted(of_records(originals), reading)
  expect found.trial.outcome == :flagged_corruption
  altered = found.alignment.fates.filter_map(fate => if fate is :altered(at) { at } else { none })
  expect (altered + found.alignment.invented + found.alignment.moved).all(
    at => reading.is_suspect(at)
  )
}

// Every list of `size` records.
fn all_lists(size: Size) -> List<List<Record>> {
  List.filled_by(
    3.pow(size),
    digits => List.filled_by(size, at => Record(u8(digits / 3.pow(at) % 3))),
  )
}

test "a reader that warns wherever a record differs from the original is never silent" {
  size = each(3..=5)
  for originals in all_lists(4) {
    for records in all_lists(size) {
      returned = List.filled_by(size, at => Returned {
        record: records[at],
        is_suspect: originals.get(at) != records[at],
      })

      expect outcome_of(originals, returned) != :silent_corruption
    }
  }
}
