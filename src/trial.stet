// Judges what a reader returned after one act of damage.

import ./alignment { Alignment, Counts, align }
import ./damage { Damage }
import ./outcome { Outcome, classify, describes, hides_change }
import ./reading { Reading, flags_one_stretch, hides_lone_change, hides_wrong_record }
import ./sample { Sample, count_extra_loss }

// `extra_loss` counts the altered and lost records that the damage didn't hit.
pub data Trial { damage: Damage, outcome: Outcome, counts: Counts, extra_loss: Size }

// A trial with its evidence, which is too large for a map to keep.
pub data Examination<R: Owned> { trial: Trial, reading: Reading<R>, alignment: Alignment }

pub fn judge<R: Key + Copy + Owned>(
  sample: Sample<R>,
  damage: Damage,
  take reading: Reading<R>,
) -> Examination<R> {
  claim result.trial.damage == damage and result.trial.counts.originals() == sample.records.size
  claim if hides_wrong_record(result.reading, sample.records) {
    result.trial.outcome is :silent_corruption
  }

  claim if hides_lone_change(result.reading, sample.records) {
    result.trial.outcome is :silent_corruption
  }

  claim if hides_change(result.reading, result.alignment.fates) {
    result.trial.outcome is :silent_corruption
  }

  claim if flags_one_stretch(result.reading, sample.records) {
    result.trial.outcome is not :silent_corruption
  }

  claim identical(result.reading, old reading)
  claim result.is_fair(sample.records) and result.trial.outcome is not :crashed

  alignment = align(sample.records, reading)
  counts = alignment.counts()
  extra_loss = count_extra_loss(sample, damage, alignment.fates, counts)
  outcome = classify(sample.records, reading, alignment.fates, extra_loss)
  trial = Trial { damage, outcome, counts, extra_loss }
  Examination { trial, reading, alignment }
}

// A reader that crashed returned nothing, so all of the records are lost.
pub fn judge_crash<R: Key + Copy + Owned>(
  sample: Sample<R>,
  damage: Damage,
  reason: Str,
) -> Examination<R> {
  claim result.trial.damage == damage and result.is_fair(sample.records)
  claim result.trial.outcome is :crashed and result.trial.counts.lost == sample.records.size

  var examination = judge(sample, damage, Reading<R>.refused(reason))
  examination.trial.outcome = :crashed
  examination
}

// The trial's counts and outcome are the ones that its reading calls for.
pub spec fn Examination.is_fair<R: Equal + Owned>(self, originals: [R]) -> Bool {
  outcome_fits = if @trial.outcome is :crashed {
    @reading.records.size == 0
  } else {
    describes(@trial.outcome, originals, @reading, @alignment.fates, @trial.extra_loss)
  }

  outcome_fits
    and @alignment.is_faithful(originals, @reading.records)
    and @trial.counts.are_of(@alignment)
}
