// A reader that goes over its limits has crashed. The tests of limits that a caller passes come
// first, and then those of the defaults, which keep a caller who passes none safe from a runaway.

import damagemap { Kind, Plan, Problem, Reading, Sample, Span, default_limits, examine, survey }
import sim
import tasks { Limits }
import ./formats { raw, read_raw }

const cuts = Plan { kinds: [:cut_tail] }
const small_memory = Limits { memory: 1 << 20 }
const short_time = Limits { cpu: :total(50ms) }

// Takes 64 MiB if there's just one byte.
fn read_greedily(bytes: [u8]) -> Reading<u8> {
  if bytes.size == 1 { return Reading.of(List.filled(64 << 20, u8(0))) }
  read_raw(bytes)
}

// Never ends if there's just one byte.
fn read_endlessly(bytes: [u8]) -> Reading<u8> {
  var at = 0
  while at < bytes.size { at += bytes.size / 2 }
  read_raw(bytes)
}

test "each trial of a survey has the memory limit" {
  sim.allow_panics(1)
  map = survey(raw("abc"), read_greedily, cuts, small_memory)
  expect map.trials.map(trial => trial.outcome) == [:silent_loss, :crashed, :silent_loss]
}

test "each trial of a survey has the CPU limit" {
  sim.allow_panics(1)
  map = survey(raw("abc"), read_endlessly, cuts, short_time)
  expect map.trials.map(trial => trial.outcome) == [:silent_loss, :crashed, :silent_loss]
  expect map.trials[1].counts.lost == 3
}

test "an examination has the memory limit" {
  sim.allow_panics(1)
  found = examine(
    raw("\0"),
    bytes => { Reading.of(List.filled(1 + (Int(bytes[0]) << 20), u8(0))) },
    :flip_bit(0, 7),
    Limits { memory: 1 << 20 },
  )

  expect found?.trial.outcome == :crashed
}

test "an examination has the CPU limit" {
  sim.allow_panics(1)
  expect examine(raw("ab"), read_endlessly, :cut_tail(1), short_time)?.trial.outcome == :crashed
}

test "the undamaged encoding is read with the limits too" {
  sim.allow_panics(4)
  expect survey(raw("a"), read_greedily, cuts, small_memory) fails :valid_encoding_refused(_)
  expect survey(raw("a"), read_endlessly, cuts, short_time) fails :valid_encoding_refused(_)

  expect examine(raw("a"), read_greedily, :cut_tail(0), small_memory) fails :valid_encoding_refused(
    _
  )
  expect examine(raw("a"), read_endlessly, :cut_tail(0), short_time) fails :valid_encoding_refused(
    _
  )
}

const log = Sample<Text> { encoding: [3, 65, 66, 3, 67, 68], records: ["AB", "CD"] }
const zeroed_frames = Plan { kinds: [:zero_block], block_size: 3 }

// A frame's first byte is its size, counting that byte. So a size of 0 never moves the reader on.
fn read_frames(bytes: [u8], reports_errors: Bool) -> Reading<Text> {
  var reading = Reading<Text>(), at = 0
  while at < bytes.size {
    size = Int(bytes[at])
    if size >= 2 {
      reading.add(bytes[at + 1..at + size].utf8_lossy())
    } else if reports_errors {
      reading.add_error("bad size")
    }

    at += size
  }

  reading
}

test "a reader that adds errors forever has crashed, and the survey goes on" {
  sim.allow_panics(2)
  map = survey(log, bytes => read_frames(bytes, reports_errors: true), zeroed_frames)
  expect map.trials.map(trial => (trial.outcome, trial.counts.loss()))
    == [(:crashed, 2), (:crashed, 2)]
}

test "a reader that spins has crashed, and the survey goes on" {
  sim.allow_panics(2)
  map = survey(log, bytes => read_frames(bytes, reports_errors: false), zeroed_frames)
  expect map.trials.map(trial => (trial.outcome, trial.counts.loss()))
    == [(:crashed, 2), (:crashed, 2)]
}

test "an examination stops a reader that spins" {
  sim.allow_panics(1)
  first_frame = Span { start: 0, end: 3 }
  found = examine(log, bytes => read_frames(bytes, reports_errors: false), :zero_block(first_frame))
    else panic("the bytes changed")
  expect found.trial.outcome == :crashed and found.alignment.fates == [:lost, :lost]
}

type Runaway = filling | hoarding | sharing | spinning | spinning_in_tasks

fn mebibytes(count: Size) -> List<u8> { List.filled(count << 20, u8(1)) }

// Goes over a default limit if it's given `trigger`. Its memory is bounded, so that the test
// doesn't use up the machine's if the limit is ever lost.
fn read_wildly(bytes: [u8], trigger: [u8], runaway: Runaway) -> Reading<u8> {
  if bytes != trigger { return read_raw(bytes) }
  match runaway {
    :filling => return read_raw(mebibytes(300)[..bytes.size])
    :hoarding => return read_raw(List.filled_by(300, _ => mebibytes(1))[bytes.size][..1])
    :sharing => return read_raw(List.filled_by(300, _ => Frozen.of(mebibytes(1)))[bytes.size][..1])
    :spinning => while bytes == trigger {}
    :spinning_in_tasks => tasks.each_index(2, _ => {
      while bytes == trigger {}
    })
  }

  read_raw(bytes)
}

test "however a reader runs away, and after any kind of damage, just that trial is a crash" {
  runaway = each(Runaway.all)
  plan = Plan { kinds: [each(Kind.all)], block_size: 1 }
  sample = raw("abc")
  tame = survey(sample, read_raw, plan, Limits {})
  damage = tame.trials[0].damage
  trigger = damage.apply(sample.encoding)

  sim.allow_panics(2)
  map = survey(sample, bytes => read_wildly(bytes, trigger, runaway), plan)
  expect map.trials[0].outcome == :crashed and map.trials[0].counts.lost == 3
  expect map.trials[1..] == tame.trials[1..]
  expect examine(sample, bytes => read_wildly(bytes, trigger, runaway), damage)?.trial
    == map.trials[0]
}

expect default_limits == Limits { cpu: :total(2s), memory: 256 << 20 }

// Fills 300 MiB first if there's just one byte.
fn read_hungrily(bytes: [u8]) -> Reading<u8> {
  if bytes.size != 1 { return read_raw(bytes) }
  var scratch = mebibytes(300)
  scratch[0] = bytes[0]
  read_raw(scratch[..1])
}

test "a reader that fills 300 MiB has crashed" {
  sim.allow_panics(1)
  expect examine(raw([1, 2]), read_hungrily, :cut_tail(1))?.trial.outcome == :crashed
}

test "limits that are passed replace the default for memory, even if they don't set it" {
  limits = each(Limits {}, Limits { ..default_limits, memory: 1 << 30 }, Limits { cpu: :total(1m) })
  found = examine(raw([1, 2]), read_hungrily, :cut_tail(1), limits) else panic("the bytes changed")
  expect found.trial.outcome == :silent_loss and found.trial.counts.loss() == 1

  map = survey(raw([1, 2]), read_hungrily, Plan { kinds: [:cut_tail] }, limits)
  expect map.trials[1] == found.trial
}

test "a reader that runs away on the undamaged encoding is refused, and the message says how" {
  sim.allow_panics(2)
  sample = raw("ab")
  (runaway, message) = each(
    (Runaway.filling, "the work ran out of memory"),
    (Runaway.spinning, "the work used up its CPU time"),
  )

  expect survey(
    sample,
    bytes => read_wildly(bytes, bytes, runaway),
  ) fails Problem.valid_encoding_refused(message)
  expect examine(
    sample,
    bytes => read_wildly(bytes, bytes, runaway),
    :cut_tail(1),
  ) fails Problem.valid_encoding_refused(message)
}

test "the defaults don't limit how long a reader waits" {
  map = survey(raw("ab"), bytes => {
    expect tasks.sleep(24h) is :woke
    read_raw(bytes)
  })

  expect map.trials == survey(raw("ab"), read_raw, limits: Limits {}).trials
}
