// Stops runaway readers on the real runtime. The tests only simulate time, and there a reader that
// never waits can't be canceled.

import damagemap { Outcome, Plan, Problem, Reading, Sample, default_limits, examine, survey }
import tasks { Limits }

const sample = Sample<u8> { encoding: [1, 2, 3, 4], records: [1, 2, 3, 4] }
const cuts = Plan { kinds: [:cut_tail] }

// Never ends if there's one byte, and takes 300 MiB if there are two.
fn read_badly(bytes: [u8]) -> Reading<u8> {
  var at = 0
  while at < bytes.size { at += bytes.size / 2 }
  if bytes.size == 2 { return Reading.of(List.filled(300 << 20, u8(1))) }
  Reading.of(copy bytes)
}

fn limits_make_crashes() -> Bool {
  map = survey(sample, read_badly, cuts, Limits { cpu: :total(500ms), memory: 16 << 20 })
  expected: List<Outcome> = [:silent_loss, :crashed, :crashed, :silent_loss]
  map.trials.map(trial => trial.outcome) == expected
}

fn the_defaults_make_crashes() -> Bool {
  start = Clock.monotonic()
  map = survey(sample, read_badly, cuts)
  expected: List<Outcome> = [:silent_loss, :crashed, :crashed, :silent_loss]

  // The runtime samples CPU time, and a busy machine can only make this longer.
  map.trials.map(trial => trial.outcome) == expected and Clock.monotonic() - start > 1.9s
}

// Computes for `time` if there are fewer than four bytes.
fn read_slowly(bytes: [u8], time: Duration) -> Reading<u8> {
  start = Clock.monotonic()
  while bytes.size < 4 and Clock.monotonic() - start < time {}
  Reading.of(copy bytes)
}

fn each_call_has_its_own_time() -> Bool {
  survey(sample, bytes => read_slowly(bytes, 700ms), cuts).count(:silent_loss) == 4
}

fn passed_limits_replace_the_default_time() -> Bool {
  for limits in [
    Limits {},
    Limits { memory: 16 << 20 },
    Limits { ..default_limits, cpu: :total(30s) },
  ] {
    found = examine(sample, bytes => read_slowly(bytes, 2.5s), :cut_tail(1), limits)
    if found?.trial.outcome != :silent_loss { return false }
  }

  true
}

fn a_cancel_interrupts() -> Bool {
  limits = Limits { cpu: :total(20s), stop_after_cancel: 100ms }
  _ = tasks.within(200ms, () => survey(sample, read_badly, cuts, limits)) catch problem {
    return problem is :interrupted
  }

  false
}

fn main() {
  if not limits_make_crashes() { panic("a reader that goes over a limit has crashed") }
  if not the_defaults_make_crashes() { panic("a reader has limits by default") }
  if not each_call_has_its_own_time() { panic("a limit is for one call of the reader") }
  if not passed_limits_replace_the_default_time() { panic("only the limits that are passed apply") }
  if not a_cancel_interrupts() { panic("a canceled survey is interrupted") }
}
