// A reader isn't to blame for memory that other work holds. test/short_of_memory.sh runs this with
// a limit of 256 MiB.

import damagemap { Outcome, Plan, Reading, Sample, default_limits, examine, survey }
import tasks { Limits }

const sample = Sample<u8> { encoding: [1, 2], records: [1, 2] }
const cuts = Plan { kinds: [:cut_tail] }

// Needs `need` MiB if there are `hungry_size` bytes.
fn read_hungrily(bytes: [u8], hungry_size: Size, need: Size) -> Reading<u8> {
  if bytes.size != hungry_size { return Reading.of(copy bytes) }
  var scratch = List.filled(need << 20, u8(1))
  for at, byte in bytes { scratch[at] = byte }
  Reading.of(copy scratch[..bytes.size])
}

fn outcome_of_cut(
  reader: concurrent fn([u8]) -> Reading<u8>,
  limits: Limits,
  is_survey: Bool,
) -> Outcome? {
  if is_survey {
    return survey(sample, reader, cuts, limits).trials[1].outcome
  }

  examine(sample, reader, :cut_tail(1), limits)?.trial.outcome
}

// If `expected` is none, a survey and an examination both have to fail with `:short_of_memory`.
fn check(hungry_size: Size, need: Size, expected: Outcome?, limits: Limits = Limits {}) {
  for is_survey in [true, false] {
    outcome = outcome_of_cut(
      bytes => read_hungrily(bytes, hungry_size, need),
      limits,
      is_survey,
    ) catch :short_of_memory {
      none
    }

    if outcome != expected { panic("an outcome depends on the reader alone") }
  }
}

fn main() {
  check(1, 1024, :crashed)
  for held in 0..=240 by 60 {
    other_work = List.filled(held << 20, u8(1))
    for hungry_size in 1..=2 {
      for limits in [Limits {}, default_limits] {
        check(hungry_size, 80, if held + 80 < 256 { :silent_loss } else { none }, limits)
      }
    }

    check(1, 80, :crashed, Limits { memory: 1 << 20 })
    if other_work.has(0) { panic("the other work is kept until now") }
  }
}
