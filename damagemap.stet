// Damages a stored byte sequence region by region, and maps where its reader notices, recovers,
// loses extra records or silently returns wrong data.

pub module

import tasks { Limits }
import ./src/alignment as alignments
import ./src/blame { keeps_rules_of_blame }
import ./src/damage as damages
import ./src/fate as fates
import ./src/map as maps
import ./src/numbers
import ./src/outcome
import ./src/plan as plans { planned_damage }
import ./src/problem
import ./src/reading as readings
import ./src/regions
import ./src/sample as samples
import ./src/span as byte_spans
import ./src/trial as trials { Call, judge, judge_with_evidence }

// What a caller supplies.
pub type Sample<R: Owned> = samples.Sample<R>
pub type Reading<R: Owned> = readings.Reading<R>
pub type Span = byte_spans.Span
pub type Plan = plans.Plan
pub type Positive = numbers.Positive
pub type NonNegative = numbers.NonNegative
pub type Damage = damages.Damage
pub type Kind = damages.Kind
pub type Bit = damages.Bit

// What it gets back.
pub type DamageMap = maps.DamageMap
pub type Region = regions.Region
pub type Worst = regions.Worst
pub type Trial = trials.Trial
pub type Examination<R: Owned> = trials.Examination<R>
pub type Outcome = outcome.Outcome
pub type Counts = alignments.Counts
pub type Alignment = alignments.Alignment
pub type Fate = fates.Fate
pub type Problem = problem.Problem

// What each call of the reader gets if the caller passes no limits. Limits that are passed replace
// both, so to change just one, write `Limits { ..default_limits, memory: 1 << 30 }`.
pub const default_limits: Limits = Limits { cpu: :total(2s), memory: 256 << 20 }

// Tries each act of damage in the plan on a fresh copy of the encoding, and records the outcomes.
//
// The reader reports damage in its Reading. If it fails instead, that's taken for trouble of its
// own, such as a full disk, and ends the survey. If it panics or goes over `limits`, that trial is
// a crash. But a panic while it edits a shared value ends the whole program (see README.md).
pub fn survey<R: Key + Copy + Owned, E: Copy>(
  sample: Sample<R>,
  reader: concurrent fn([u8]) -> Reading<R> fails E,
  plan: Plan = Plan {},
  limits: Limits = default_limits,
) -> DamageMap fails E | Problem uses tasks {
  claim before call_isolated(limits: given) { given == limits }

  claim if succeeds {
    every trial in result.trials { trial.counts.originals() == sample.records.size }
  }

  claim if succeeds {
    every trial in result.trials { trial.damage.changes(sample.encoding) }
  }

  claim if succeeds {
    every damage in result.excluded { not damage.changes(sample.encoding) }
  }

  // The trials and the excluded damage together are the whole plan.
  claim if succeeds {
    planned = planned_damage(plan, sample.encoding.size, sample.spans else [])
    result.trials.map(trial => trial.damage)
        == planned.filter(damage => damage.changes(sample.encoding))
      and result.excluded == planned.filter(damage => not damage.changes(sample.encoding))
  }

  // The reader is called for the undamaged encoding, and then once for each trial.
  claim if succeeds { call_isolated.calls.size == result.trials.size + 1 }
  claim if succeeds {
    every trial in result.trials {
      any call_isolated<R>(_, bytes, _) returned call {
        bytes == trial.damage.applied_to(sample.encoding)
          and any alignment: Alignment { call.bears_out(trial, sample.records, alignment) }
      }
    }
  }

  claim if succeeds {
    result.size == sample.encoding.size
      and result.record_count == sample.records.size
      and result.has_spans == (sample.spans is not none)
  }

  if plan.span is some(span) { check_inside(span.end, sample.encoding) }
  check_sample(sample, reader, limits)

  var made = List<Trial>(), excluded = List<Damage>()
  for damage in planned_damage(plan, sample.encoding.size, sample.spans else []) {
    match read_damaged(sample.encoding, reader, damage, limits) {
      some(call) => made.push(judge(sample, damage, call))
      none => excluded.push(damage)
    }
  }

  DamageMap {
    size: sample.encoding.size,
    record_count: sample.records.size,
    has_spans: sample.spans is not none,
    trials: made,
    excluded,
  }
}

// Tries one act of damage, and returns what the reader said and what became of each record. Returns
// none if the damage leaves the bytes unchanged.
pub fn examine<R: Key + Copy + Owned, E: Copy>(
  sample: Sample<R>,
  reader: concurrent fn([u8]) -> Reading<R> fails E,
  damage: Damage,
  limits: Limits = default_limits,
) -> Examination<R>? fails E | Problem uses tasks {
  claim before call_isolated(limits: given) { given == limits }

  claim if succeeds { (result is not none) == damage.changes(sample.encoding) }
  claim if succeeds and result is some(found) {
    found.trial.damage == damage and found.is_fair(sample.records)
  }

  // The next claim covers this too, but a caller's proof needs it in terms of the result alone.
  claim if succeeds and result is some(found) {
    is_called_silent = found.trial.outcome is :silent_corruption
    keeps_rules_of_blame(is_called_silent, sample.records, found.reading, found.alignment.fates)
  }

  // The reader's last call was on the damaged bytes, and is the one that's shown.
  claim if succeeds and result is some(found) {
    last call_isolated<R>(_, bytes, _) returned call
      and bytes == damage.applied_to(sample.encoding)
      and identical(found.reading, call.reading)
      and call.bears_out(found.trial, sample.records, found.alignment)
  }

  check_inside(damage.size_needed(), sample.encoding)
  if damage is :swap_blocks(first, second) and not first.is_apart_from(second) {
    fail Problem.overlapping_blocks(first, second)
  }

  check_sample(sample, reader, limits)
  judge_with_evidence(sample, damage, try read_damaged(sample.encoding, reader, damage, limits))
}

// Calls the reader on a damaged copy of the encoding, or returns none if that's unchanged.
fn read_damaged<R: Copy + Owned, E: Copy>(
  encoding: [u8],
  reader: concurrent fn([u8]) -> Reading<R> fails E,
  damage: Damage,
  limits: Limits,
) -> Call<R>? fails E | Problem {
  claim if succeeds { (result is not none) == damage.changes(encoding) }

  damaged = damage.apply(encoding)
  if damaged == encoding { none } else { call_reader(reader, damaged, limits) }
}

// If the reader and the records disagreed to begin with, every trial would blame that on its
// damage.
fn check_sample<R: Key + Copy + Owned, E: Copy>(
  sample: Sample<R>,
  reader: concurrent fn([u8]) -> Reading<R> fails E,
  limits: Limits,
) fails E | Problem {
  records = sample.records
  if sample.spans is some(spans) {
    if spans.size != records.size { fail Problem.wrong_span_count(spans.size, records.size) }
    for span in spans { check_inside(span.end, sample.encoding) }
  }

  // A crash is refused here too, with its reason as the error.
  reading = call_reader(reader, sample.encoding, limits).reading
  if reading.errors.first() is some(error) { fail Problem.valid_encoding_refused(error) }
  for index in 0..max(records.size, reading.records.size) {
    if records.get(index) != reading.records.get(index) {
      fail Problem.valid_encoding_misread(index)
    }
  }
}

fn check_inside(end: Int, encoding: [u8]) fails Problem {
  if end > encoding.size { fail :outside_encoding(end, encoding.size) }
}

fn call_reader<R: Copy + Owned, E: Copy>(
  reader: concurrent fn([u8]) -> Reading<R> fails E,
  bytes: [u8],
  limits: Limits,
) -> Call<R> fails E | Problem {
  call = call_isolated(reader, bytes, limits) catch failure {
    check_not_canceled()
    fail failure
  }

  check_not_canceled()
  call
}

fn call_isolated<R: Copy + Owned, E: Copy>(
  reader: concurrent fn([u8]) -> Reading<R> fails E,
  bytes: [u8],
  limits: Limits,
) -> Call<R> fails E | Problem {
  reading = tasks.isolated(limits: limits, () => reader(bytes)) catch tasks.StopReport(report) {
    if report.out_of_shared_memory { fail Problem.short_of_memory }
    match report.reason {
      :panic | :memory | :cpu => return Call.crashed("{report}")
      :canceled | :shutdown => fail Problem.interrupted
    }
  }

  Call { reading, has_crashed: false }
}

// A canceled reader's waits are cut short, so whether it then returns, fails or panics says nothing
// about the damage.
fn check_not_canceled() fails Problem {
  if tasks.is_canceled() { fail :interrupted }
}
