// A reader isn't to blame for memory that other work holds. short_of_memory.sh runs this with a
// limit of 256 MiB.

import damagemap { Outcome, Plan, Reading, Sample, examine, survey }
import tasks { Limits }

const sample = Sample<u8> { encoding: [1, 2], records: [1, 2] }
const cuts = Plan { kinds: [:cut_tail] }

// Needs `need` MiB if there are `hungry_size` bytes.
fn read_hungrily(bytes: [u8], hungry_size: Size, need: Size) -> Reading<u8> {
  if bytes.size != hungry_size { return Reading.of(copy bytes) }
  var scratch = List.filled(need << 20, u8(1))
  for at, byte in bytes { scratch[at] = byte }
  Reading.of(copy scratch[..bytes.size])
}

// Checks the outcome of a cut at 1, by a survey and by an examination. If `expected` is none, each
// has to fail with `:short_of_memory`.
fn check(hungry_size: Size, need: Size, expected: Outcome?, limits: Limits = Limits {}) {
  for is_survey in [true, false] {
    outcome: Outcome? = (if is_survey {
      some(
        survey(
          sample,
          bytes => read_hungrily(bytes, hungry_size, need),
          cuts,
          limits,
        ).trials[1].outcome
      )
    } else {
      examine(
        sample,
        bytes => read_hungrily(bytes, hungry_size, need),
        :cut_tail(1),
        limits,
      )?.trial.outcome
    }) catch problem {
      if problem is not :short_of_memory { panic("the problem is the memory") }
      none
    }

    if outcome != expected { panic("an outcome depends on the reader alone") }
  }
}

fn main() {
  check(1, 1024, :crashed)
  for held in 0..=240 by 60 {
    other_work = List.filled(held << 20, u8(1))
    for hungry_size in 1..=2 {
      check(hungry_size, 80, if held + 80 < 256 { :silent_loss } else { none })
    }

    check(1, 80, :crashed, Limits { memory: 1 << 20 })
    if other_work.has(0) { panic("the other work is kept until now") }
  }
}
