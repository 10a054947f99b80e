// A caller who passes no limits is still safe from a runaway reader.

import damagemap { Plan, Reading, Sample, Span, examine, survey }
import sim

const log = Sample<Text> { encoding: [3, 65, 66, 3, 67, 68], records: ["AB", "CD"] }
const zeroed_frames = Plan { kinds: [:zero_block], block_size: 3 }

// A frame's first byte is its size, counting that byte. So a size of 0 never moves the reader on.
fn read_frames(bytes: [u8], reports_errors: Bool) -> Reading<Text> {
  var reading = Reading<Text>(), at = 0
  while at < bytes.size {
    size = Int(bytes[at])
    if size >= 2 {
      reading.add(bytes[at + 1..at + size].utf8_lossy())
    } else if reports_errors {
      reading.add_error("bad size")
    }

    at += size
  }

  reading
}

test "a reader that adds errors forever has crashed, and the survey goes on" {
  sim.allow_panics(2)
  map = survey(log, bytes => read_frames(bytes, reports_errors: true), zeroed_frames)
  expect map.trials.map(trial => (trial.outcome, trial.counts.loss()))
    == [(:crashed, 2), (:crashed, 2)]
}

test "a reader that spins has crashed, and the survey goes on" {
  sim.allow_panics(2)
  map = survey(log, bytes => read_frames(bytes, reports_errors: false), zeroed_frames)
  expect map.trials.map(trial => (trial.outcome, trial.counts.loss()))
    == [(:crashed, 2), (:crashed, 2)]
}

test "an examination stops a reader that spins" {
  sim.allow_panics(1)
  first_frame = Span { start: 0, end: 3 }
  found = examine(log, bytes => read_frames(bytes, reports_errors: false), :zero_block(first_frame))
    else panic("the bytes changed")
  expect found.trial.outcome == :crashed and found.alignment.fates == [:lost, :lost]
}
