// Checks what the proofs leave open about a loss: whether it's extra, and whether a record that
// didn't come back is called altered or lost.

import damagemap { Counts, Damage, Examination, Plan, Reading, Sample, Span }
import ./formats { examine_scripted, of_records, spanned, survey_scripted }
import ./helpers { marks }

// With so few values, equal records are common.
type Record = u8 where it <= 3
type Records = List<Record> where it.size <= 6
type Offset = Int where 0 <= it <= 6

// A record and its bytes, which may be empty or overlap another's.
data Stored { record: Record, from: Offset, to: Offset }

fn Stored.span(self) -> Span { Span { start: min(@from, @to), end: max(@from, @to) } }

// Any damage changes these.
const encoding: List<u8> = [1, 2, 3, 4, 5, 6]

fn with_error(returned: [u8]) -> Reading<u8> {
  var reading = Reading<u8>.of(copy returned)
  reading.add_error("damaged")
  reading
}

fn touches(damage: Damage, byte: Int) -> Bool {
  match damage {
    :flip_bit(offset, _) => byte == offset
    :zero_block(block) | :repeat_block(block) => block.start <= byte < block.end
    :swap_blocks(first, second) =>
      first.start <= byte < first.end or second.start <= byte < second.end
    :cut_tail(offset) => byte >= offset
  }
}

fn Stored.is_touched_by(self, damage: Damage) -> Bool {
  any byte in @span().start..@span().end { touches(damage, byte) }
}

// Crosses each returned record off the wanted ones, and counts those that are left.
fn count_missing(wanted: [u8], returned: [u8]) -> Size {
  var left = copy wanted
  for record in returned {
    if left.find(record) is some(at) { left.remove(at) }
  }

  left.size
}

// Tries every choice of originals that makes up `returned`, in order, and counts the untouched ones
// that are left out of the best. Returns none if there's no such choice.
fn fewest_left_out(originals: [u8], is_touched: [Bool], returned: [u8]) -> Size? {
  if originals.is_empty() {
    return if returned.is_empty() { 0 } else { none }
  }

  var counts = List<Size>()
  if fewest_left_out(originals[1..], is_touched[1..], returned) is some(count) {
    counts.push(if is_touched[0] { count } else { count + 1 })
  }

  if returned.first() == originals[0]
      and fewest_left_out(originals[1..], is_touched[1..], returned[1..]) is some(count) {
    counts.push(count)
  }

  counts.min()
}

fn check_extra_losses(layout: [Stored], returned: [u8]) {
  records = layout.map(stored => u8(stored.record))
  sample = Sample { encoding, records, spans: layout.map(stored => stored.span()) }
  plan = Plan { block_size: 2, longest_run: 0 }
  on_grid = survey_scripted(sample, with_error(returned), plan)
  expect on_grid.trials.size == 62

  map = survey_scripted(sample, with_error(returned), Plan { ..plan, longest_run: 3 })
  expect on_grid.trials.all(trial => map.trials.has(trial))
  for trial in map.trials {
    is_touched = layout.map(stored => stored.is_touched_by(trial.damage))
    untouched = layout.filter(stored => not stored.is_touched_by(trial.damage))
    by_value = count_missing(untouched.map(stored => u8(stored.record)), returned)
    expect trial.counts.loss() == count_missing(records, returned)
    expect trial.extra_loss == (fewest_left_out(records, is_touched, returned) else by_value)
  }
}

type Layout = List<Stored> where it.size <= 6

test "a loss is extra if a record that wasn't touched didn't come back" (
  layout: Layout,
  returned: Records,
) {
  check_extra_losses(layout, returned.map(record => u8(record)))
}

test "where records come back in order, that tells equal ones apart" (layout: Layout, kept: u8) {
  var returned = List<u8>()
  for at, stored in layout {
    if (kept >> at) & 1 == 1 { returned.push(stored.record) }
  }

  check_extra_losses(layout, returned)
}

test "where true records come back out of order, the lost ones are taken to be those that were hit" (
  layout: Layout,
  picks: List<u8>,
) {
  var left = layout.map(stored => u8(stored.record)), returned = List<u8>()
  for pick in picks.first_items(layout.size) { returned.push(left.remove(Int(pick) % left.size)) }
  check_extra_losses(layout, returned)
}

// Drawn readings seldom have just one thing wrong, such as one altered record among true ones.
test "every short reading of a few equal records has the model's extra loss" {
  records = each([1, 2, 3, 1], [1, 2, 1, 2])
  layout = List.filled_by(4, at => Stored { record: u8(records[at]), from: at, to: at + 1 })
  size = each(0..=4)
  for digits in 0..4.pow(size) {
    check_extra_losses(layout, List.filled_by(size, at => u8((digits >> (2 * at)) & 3)))
  }
}

test "records that come back reordered don't make a loss extra" {
  found = examine_scripted(spanned([1, 2, 3, 1]), Reading<u8>.of([1, 3, 2]), :flip_bit(0, 0))
  expect found.trial.outcome == :silent_corruption and found.trial.extra_loss == 0
  expect found.trial.counts == Counts { intact: 3, altered: 0, lost: 1, invented: 0, moved: 1 }
}

fn examined(originals: [u8], returned: [u8]) -> Examination<u8> {
  examine_scripted(of_records(originals), with_error(returned))
}

test "without spans, all but one of the missing records are extra" (
  originals: Records,
  returned: Records,
) {
  records = originals.map(record => u8(record))
  damaged = returned.map(record => u8(record))
  expect examined(records, damaged).trial.extra_loss == max(count_missing(records, damaged) - 1, 0)
}

type Few = Int where 0 <= it <= 3

// Some originals that are missing, and some wrong records in their place. A good record follows.
data Gap { missing: Few, wrong: Few }
type Gaps = List<Gap> where it.size <= 5

test "in each gap, wrong records stand for the first missing originals" (
  gaps: Gaps,
  ends_in_gap: Bool,
) {
  var originals = List<u8>(), returned = List<u8>(), expected = ""
  for index, gap in gaps {
    for _ in 0..gap.missing { originals.push(u8(originals.size)) }
    for _ in 0..gap.wrong { returned.push(u8(100 + returned.size)) }
    expected += "~".repeat(min(gap.missing, gap.wrong))
      + "-".repeat(max(gap.missing - gap.wrong, 0))
    if ends_in_gap and index == gaps.size - 1 { break }

    returned.push(u8(originals.size))
    originals.push(u8(originals.size))
    expected += "="
  }

  found = examined(originals, returned)
  expect marks(found.alignment.fates) == expected
  expect found.trial.counts.invented == gaps.sum(gap => max(gap.wrong - gap.missing, 0))
  expect found.trial.counts.moved == 0
}
