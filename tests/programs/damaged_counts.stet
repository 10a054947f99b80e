// Surveys a run-length encoding, where one flipped bit makes the reader return 134 million records.
// test/damaged_counts.sh builds and runs this.

import damagemap { Counts, DamageMap, Plan, Reading, Sample, Span, survey }
import tasks { Limits }

// A run is a 32-bit count and then a value.
fn write_runs(runs: Size) -> Sample<u8> {
  var encoding = List<u8>(), records = List<u8>()
  for at in 0..runs {
    encoding.put_le32(u32(3 + at % 4))
    encoding.push(u8(65 + at))
    records.grow_by(3 + at % 4, u8(65 + at))
  }

  Sample { encoding, records }
}

fn read_runs(bytes: [u8]) -> Reading<u8> {
  var reading = Reading<u8>()
  for run in bytes.chunks(5) {
    if run is [_, _, _, _, value] and run.le32(0) is some(count) {
      for _ in 0..count { reading.add(value) }
    } else {
      reading.add_error("short run")
    }
  }

  reading
}

// The reader has its default limits, and these are for the whole survey.
fn survey_within(time: Duration, runs: Size, plan: Plan) -> DamageMap {
  limits = Limits { cpu: :total(time), memory: 1 << 30 }
  tasks.isolated(limits: limits, () => survey(write_runs(runs), read_runs, plan))
}

fn check_one_count() {
  map = survey_within(10s, 4, Plan { kinds: [:flip_bit], span: Span { start: 3, end: 4 } })
  if map.trials.size != 8 or map.trials[4..].any(trial => trial.outcome is not :crashed) {
    panic("a reading that's over the limit is a crash")
  }

  for bit, trial in map.trials[..4] {
    counts = Counts { intact: 18, altered: 0, lost: 0, invented: 16_777_216 << bit, moved: 0 }
    if trial.outcome is not :silent_corruption or trial.counts != counts {
      panic("a huge reading that's within the limits is judged")
    }
  }
}

fn check_all_damage() {
  map = survey_within(60s, 20, Plan {})
  if map.trials.size != 920 { panic("every kind of damage is tried") }

  // This works out each trial from the damaged counts, without expanding them.
  sample = write_runs(20)
  for trial in map.trials {
    var returned = Map<u8, Int>()
    for run in trial.damage.apply(sample.encoding).chunks(5) {
      if run is [_, _, _, _, value] and run.le32(0) is some(count) {
        returned.get_or_insert(value, 0) += count
      }
    }

    size = returned.values().sum()
    if (trial.outcome is :crashed) != (size > 256 << 20) {
      panic("only the reader's limit is a crash")
    }

    if trial.outcome is :crashed { continue }

    intact = returned
      .map((value, count) => min(count, sample.records.count(record => record == value)))
      .sum()
    if trial.counts.intact != intact
        or trial.counts.altered + trial.counts.invented != size - intact {
      panic("every record is counted")
    }

    if size > intact and trial.outcome is not :silent_corruption {
      panic("wrong records are found")
    }
  }
}

fn main() {
  check_one_count()
  check_all_damage()
}
