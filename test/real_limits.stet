// Stops runaway readers on the real runtime. The tests only simulate time, and there a reader that
// never waits can't be canceled.

import damagemap { Outcome, Plan, Problem, Reading, Sample, survey }
import tasks { Limits }

const sample = Sample<u8> { encoding: [1, 2, 3, 4], records: [1, 2, 3, 4] }
const cuts = Plan { kinds: [:cut_tail] }

// Never ends if there's one byte, and takes 256 MiB if there are two.
fn read_badly(bytes: [u8]) -> Reading<u8> {
  var at = 0
  while at < bytes.size { at += bytes.size / 2 }
  if bytes.size == 2 { return Reading.of(List.filled(256 << 20, u8(1))) }
  Reading.of(copy bytes)
}

fn limits_make_crashes() -> Bool {
  map = survey(sample, read_badly, cuts, Limits { cpu: :total(500ms), memory: 16 << 20 })
  expected: List<Outcome> = [:silent_loss, :crashed, :crashed, :silent_loss]
  map.trials.map(trial => trial.outcome) == expected
}

fn a_cancel_interrupts() -> Bool {
  limits = Limits { cpu: :total(20s), stop_after_cancel: 100ms }
  _ = tasks.within(200ms, () => survey(sample, read_badly, cuts, limits)) catch problem {
    return problem is :interrupted
  }

  false
}

fn main() {
  if not limits_make_crashes() { panic("a reader that goes over a limit has crashed") }
  if not a_cancel_interrupts() { panic("a canceled survey is interrupted") }
}
