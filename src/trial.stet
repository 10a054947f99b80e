// Judges what a reader returned after one act of damage.

import ./alignment { Alignment, Counts, Pairing, align }
import ./blame { keeps_rules_of_blame }
import ./damage { Damage }
import ./fate { Fate }
import ./outcome { Outcome, classify, describes }
import ./reading { Reading }
import ./sample { Sample, count_extra_loss }

// `extra_loss` counts the altered and lost records that the damage didn't hit.
pub data Trial { damage: Damage, outcome: Outcome, counts: Counts, extra_loss: Size }

// A trial with its evidence, which is too large for a map to keep.
pub data Examination<R: Owned> { trial: Trial, reading: Reading<R>, alignment: Alignment }

// The same, without the list of invented records, which a survey has no use for.
pub data Verdict<R: Owned> { trial: Trial, reading: Reading<R>, pairing: Pairing }

pub fn Verdict.into_examination(take self) -> Examination<R> {
  Examination { trial: @trial, reading: @reading, alignment: @pairing.into_alignment() }
}

pub fn judge<R: Key + Copy + Owned>(
  sample: Sample<R>,
  damage: Damage,
  take reading: Reading<R>,
) -> Verdict<R> {
  claim result.trial.damage == damage and result.trial.counts.originals() == sample.records.size
  claim keeps_rules_of_blame(
    result.trial.outcome is :silent_corruption,
    sample.records,
    result.reading,
    result.pairing.fates,
  )
  claim identical(result.reading, old reading)
  claim result.is_fair(sample.records) and result.trial.outcome is not :crashed

  pairing = align(sample.records, reading)
  counts = pairing.counts()
  extra_loss = count_extra_loss(sample, damage, pairing.fates, counts)
  outcome = classify(sample.records, reading, pairing.fates, extra_loss)
  trial = Trial { damage, outcome, counts, extra_loss }
  Verdict { trial, reading, pairing }
}

// A reader that crashed returned nothing, so all of the records are lost.
pub fn judge_crash<R: Key + Copy + Owned>(
  sample: Sample<R>,
  damage: Damage,
  reason: Str,
) -> Verdict<R> {
  claim result.trial.damage == damage and result.is_fair(sample.records)
  claim result.trial.outcome is :crashed and result.trial.counts.lost == sample.records.size

  var verdict = judge(sample, damage, Reading<R>.refused(reason))
  verdict.trial.outcome = :crashed
  verdict
}

pub spec fn Verdict.is_fair<R: Equal + Owned>(self, originals: [R]) -> Bool {
  @pairing.is_faithful(originals, @reading.records)
    and @trial.fits(originals, @reading, @pairing.fates, @pairing.moved)
}

pub spec fn Examination.is_fair<R: Equal + Owned>(self, originals: [R]) -> Bool {
  @alignment.is_faithful(originals, @reading.records)
    and @trial.fits(originals, @reading, @alignment.fates, @alignment.moved)
    and @trial.counts.are_of(@alignment)
}

// The trial's counts and outcome are the ones that its reading calls for.
spec fn Trial.fits<R: Equal + Owned>(
  self,
  originals: [R],
  reading: Reading<R>,
  fates: [Fate],
  moved: [Size],
) -> Bool {
  outcome_fits = if @outcome is :crashed {
    reading.records.size == 0
  } else {
    describes(@outcome, originals, reading, fates, @extra_loss)
  }

  outcome_fits and @counts.add_up(fates, moved, reading.records.size)
}
