import damagemap { Damage, Plan, Reading, Sample, survey }
import sim
import ./formats { checked, raw, read_raw, read_skipping, read_until_error, spanned }
import ./helpers { described, span }

const flips = Plan { kinds: [:flip_bit] }

test "with no check, every flipped bit is silent corruption" {
  map = survey(raw("abc"), read_raw, flips)
  expect map.trials.size == 24 and map.count(:silent_corruption) == 24
  expect map.trials.all(trial => trial.counts.altered == 1 and trial.counts.intact == 2)
}

test "one bad bit costs one record if the reader skips it, and the rest if it stops" {
  skipping = survey(checked("abc"), read_skipping, flips)
  expect skipping.count(:noticed) == 48 and skipping.worst_loss(:flip_bit)?.counts.lost == 1

  stopping = survey(checked("abc"), read_until_error, flips)
  expect stopping.count(:extra_loss) == 32 and stopping.count(:noticed) == 16
  expect stopping.worst_loss(:flip_bit)?.counts.lost == 3
  expect stopping.worst_loss(:flip_bit)?.damage == Damage.flip_bit(0, 0)
  expect stopping.trials_at(2).map(trial => trial.extra_loss) == List.filled(8, 1)
  expect stopping.worst_loss(:cut_tail) is none and stopping.worst_outcome(:cut_tail) is none
}

test "damage to a byte that the reader ignores is harmless" {
  sample = Sample<u8> { encoding: [9, 1, 2], records: [1, 2], spans: [span(1, 2), span(2, 3)] }
  map = survey(sample, bytes => read_raw(bytes[1..]), flips)
  expect map.trials.size == 24 and map.count(:harmless) == 8
  expect described(map.regions()) == "0..1 harmless 0, 1..3 silent corruption 1"
}

data BadSum {}

// Returns three records, if the byte after them is their sum.
fn decode(bytes: [u8]) -> List<u8> {
  [a, b, c, sum] = bytes else fail BadSum {}
  if a +% b +% c != sum { fail BadSum {} }
  [a, b, c]
}

test "an all-or-nothing decoder loses every record, and ends the survey unless it's wrapped" {
  sample = Sample { ..spanned([1, 2, 3]), encoding: [1, 2, 3, 6] }
  map = survey(sample, bytes => Reading.of(decode(bytes)) catch e { Reading.refused("{e}") }, flips)
  expect map.count(:extra_loss) == 32 and map.trials.all(trial => trial.counts.lost == 3)
  expect map.trials.map(trial => trial.extra_loss) == List.filled(24, 2) + List.filled(8, 3)

  expect survey(sample, bytes => Reading.of(decode(bytes)), flips) fails BadSum {}
}

fn read_by_vote(bytes: [u8]) -> Reading<u8> {
  [a, b, c] = bytes else return Reading.refused("wrong size")
  var reading = Reading<u8>.of([(a & b) | (a & c) | (b & c)])
  if a != b or b != c { reading.add_error("repaired") }
  reading
}

test "three copies recover from any flipped bit" {
  sample = Sample<u8> { encoding: [7, 7, 7], records: [7] }
  expect survey(sample, read_by_vote, flips).count(:recovered) == 24
}

test "a check on each record misses whole records that are repeated, swapped or cut" {
  map = survey(checked("abc"), read_skipping, Plan { block_size: 2 })
  repeats = map.trials_of(:repeat_block).map(trial => (trial.outcome, trial.counts.invented))
  swaps = map.trials_of(:swap_blocks).map(trial => (trial.outcome, trial.counts.moved))
  expect repeats.size == 3 and repeats.all(found => found is (:silent_corruption, 1))
  expect swaps.size == 2 and swaps.all(found => found is (:silent_corruption, 1))
  expect map.count(:silent_loss) == 3
}

test "damage that changes nothing is excluded" {
  map = survey(raw("\0\0"), read_raw, Plan { kinds: [:zero_block, :swap_blocks], block_size: 1 })
  expect map.trials == [] and map.excluded.size == 3
}

test "a survey carries on after a crash" {
  sim.allow_panics(1)
  map = survey(
    raw("abc"),
    bytes => {
      if bytes.size == 1 { panic("too short") }
      read_raw(bytes)
    },
    Plan { kinds: [:cut_tail] },
  )

  expect map.trials.map(trial => trial.outcome) == [:silent_loss, :crashed, :silent_loss]
}

expect survey(raw(""), read_raw).trials == []

// These are each other's complements, so that a reader that loses its place finds false records.
type Record = u8 where it is 0 | 1 | 254 | 255
type Records = List<Record> where it.size <= 8
type BlockSize = Int where 1 <= it <= 5

test "each trial's outcome agrees with its counts" (records: Records, block_size: BlockSize) {
  sample = checked(records.map(record => u8(record)))
  for trial in survey(sample, read_skipping, Plan { block_size }).trials {
    counts = trial.counts
    expect counts.intact + counts.altered + counts.lost == records.size
    expect trial.extra_loss <= counts.loss()
    expect (trial.outcome is :silent_corruption)
      == (counts.altered + counts.invented + counts.moved > 0)
    if trial.outcome is :harmless | :recovered { expect counts.intact == records.size }
  }
}

test "several block sizes make one map, whatever their order and repeats" {
  plan = Plan { kinds: [:zero_block], block_size: 4, more_block_sizes: [3, 2, 4] }
  map = survey(raw([1, 2, 3, 4, 5, 6, 7, 8]), read_raw, plan)
  expect map.trials.map(trial => "{trial.damage}").join(", ")
    == "zero 0..2, zero 0..3, zero 0..4, zero 2..4, zero 3..6, zero 4..6, zero 4..8, zero 6..8"
  expect map.summary().lines()[2] == "No damage was lined up with records."
}
