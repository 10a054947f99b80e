// Judges readings that are far longer than their samples, in little more memory than they take.

import damagemap { Counts, Plan, Reading, Trial }
import tasks { Limits }
import ./formats { examine_scripted, of_records, survey_scripted }

const flood_size = 500_000

// What a damaged count can make a reader return, over and over.
type Flood = one_original | all_originals | one_stranger | all_different

// What happens to the originals, which are 0 to 9, three times each.
type Rest = kept | last_lost | first_altered | swapped | all_lost

const originals: List<u32> = List.filled_by(30, at => u32(at / 3))

fn Flood.record(self, at: Size) -> u32 {
  match self {
    :one_original => 4
    :all_originals => u32(at % 9)
    :one_stranger => 100
    :all_different => u32(100 + at)
  }
}

fn Rest.records(self) -> List<u32> {
  match self {
    :kept => originals
    :last_lost => copy originals[..29]
    :first_altered => [99] + originals[1..]
    :swapped => originals[..24] + originals[27..] + originals[24..27]
    :all_lost => []
  }
}

// There's a flood before each of the records at `places`, or at the end if there are too few.
fn flooded(rest: Rest, flood: Flood, places: [Size]) -> List<u32> {
  var records = rest.records()
  for place in reverse places {
    at = min(place, records.size)
    records =
      records[..at] + List.filled_by(flood_size, index => flood.record(index)) + records[at..]
  }

  records
}

// The survey gets four times the memory that the records take.
fn judge_cheaply(damaged: Reading<u32>) -> Trial {
  map = tasks.isolated(
    limits: Limits { memory: 4 * 4 * damaged.records.size },
    () => survey_scripted(of_records(originals), damaged, Plan { kinds: [:cut_tail] }),
  )

  map.trials[0]
}

test "a huge reading of any shape is judged in full" {
  rest = each(Rest.all)
  flood = each(Flood.all)
  places: List<Size> = each([0], [14], [0, 30])
  var damaged = Reading.of(flooded(rest, flood, places))
  warns = each(false, true)
  if warns { damaged.suspect_all("bad count") }

  trial = judge_cheaply(damaged)
  expect trial.outcome == if warns { :flagged_corruption } else { :silent_corruption }

  intact =
    List.filled_by(10, value => min(3, damaged.records.count(record => record == value))).sum()
  expect trial.counts.intact == intact and trial.counts.loss() == 30 - intact
  expect trial.counts.altered + trial.counts.invented == damaged.records.size - intact
  if flood is :one_stranger | :all_different {
    expect trial.counts.moved == if rest is :swapped { 3 } else { 0 }
  }
}

test "examining one gives the same trial, and lists each invented record" {
  damaged = Reading.of(flooded(:first_altered, :one_stranger, [14]))
  found = examine_scripted(of_records(originals), damaged)
  expect found.trial == judge_cheaply(damaged) and found.trial.counts == found.alignment.counts()
  expect found.trial.counts
    == Counts { intact: 29, altered: 0, lost: 1, invented: flood_size + 1, moved: 0 }
  expect found.alignment.invented == [0] + List.filled_by(flood_size, at => 14 + at)
}

test "true records between two floods stand for themselves" {
  returned = List.filled(20_000, 3) + [1, 2, 3] + List.filled(20_000, 9)
  found = examine_scripted(of_records([1, 2, 3, 4]), Reading.of(returned))
  expect found.trial.outcome == :silent_corruption
  expect found.trial.counts == Counts { intact: 3, altered: 1, lost: 0, invented: 39_999, moved: 0 }
  expect found.alignment.fates[..3] == [:intact(20_000), :intact(20_001), :intact(20_002)]
}
