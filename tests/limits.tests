// A reader that goes over its limits has crashed.

import damagemap { Plan, Reading, examine, survey }
import sim
import tasks { Limits }
import ./formats { raw, read_raw }

const cuts = Plan { kinds: [:cut_tail] }
const small_memory = Limits { memory: 1 << 20 }
const short_time = Limits { cpu: :total(50ms) }

// Takes 64 MiB if there's just one byte.
fn read_greedily(bytes: [u8]) -> Reading<u8> {
  if bytes.size == 1 { return Reading.of(List.filled(64 << 20, u8(0))) }
  read_raw(bytes)
}

// Never ends if there's just one byte.
fn read_endlessly(bytes: [u8]) -> Reading<u8> {
  var at = 0
  while at < bytes.size { at += bytes.size / 2 }
  read_raw(bytes)
}

test "each trial of a survey has the memory limit" {
  sim.allow_panics(1)
  map = survey(raw("abc"), read_greedily, cuts, small_memory)
  expect map.trials.map(trial => trial.outcome) == [:silent_loss, :crashed, :silent_loss]
}

test "each trial of a survey has the CPU limit" {
  sim.allow_panics(1)
  map = survey(raw("abc"), read_endlessly, cuts, short_time)
  expect map.trials.map(trial => trial.outcome) == [:silent_loss, :crashed, :silent_loss]
  expect map.trials[1].counts.lost == 3
}

test "an examination has the CPU limit" {
  sim.allow_panics(1)
  expect examine(raw("ab"), read_endlessly, :cut_tail(1), short_time)?.trial.outcome == :crashed
}

test "the undamaged encoding is read with the limits too" {
  sim.allow_panics(4)
  expect survey(raw("a"), read_greedily, cuts, small_memory) fails :valid_encoding_refused(_)
  expect survey(raw("a"), read_endlessly, cuts, short_time) fails :valid_encoding_refused(_)

  expect examine(raw("a"), read_greedily, :cut_tail(0), small_memory) fails :valid_encoding_refused(
    _
  )
  expect examine(raw("a"), read_endlessly, :cut_tail(0), short_time) fails :valid_encoding_refused(
    _
  )
}
