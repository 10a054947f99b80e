// Judges what a reader returned after one act of damage.

import ./alignment { Alignment, Counts, align, count_fates, list_invented }
import ./blame { keeps_rules_of_blame }
import ./damage { Damage }
import ./fate { Fate }
import ./outcome { Outcome, classify, describes }
import ./pairing { pair_records }
import ./reading { Reading }
import ./sample { Sample, count_extra_loss }

// `extra_loss` counts the altered and lost records that the damage didn't hit.
pub data Trial { damage: Damage, outcome: Outcome, counts: Counts, extra_loss: Size }

// A trial with its evidence, which is too large for a map to keep.
pub data Examination<R: Owned> { trial: Trial, reading: Reading<R>, alignment: Alignment }

// What came of one call of the reader. A crash has no records, and its reason is the one error.
pub data Call<R: Owned> { reading: Reading<R>, has_crashed: Bool }
  where not has_crashed or reading.records.is_empty()

pub fn Call.crashed(reason: Str) -> Call<R> {
  Call { reading: Reading.refused(reason), has_crashed: true }
}

// Judges a call for `examine`.
pub fn judge_with_evidence<R: Key + Copy + Owned>(
  sample: Sample<R>,
  damage: Damage,
  take call: Call<R>,
) -> Examination<R> {
  claim result.trial.damage == damage and identical(result.reading, (old call).reading)
  claim (old call).bears_out(result.trial, sample.records, result.alignment)

  alignment = align(sample.records, call.reading)
  trial = trial_of(sample, damage, call, alignment.fates, alignment.counts())
  Examination { trial, reading: call.reading, alignment }
}

// Gives the same trial, for a survey. It makes no Alignment, since that would list the invented
// records, and there can be many millions of them.
pub fn judge<R: Key + Copy + Owned>(sample: Sample<R>, damage: Damage, call: Call<R>) -> Trial {
  claim result.damage == damage and result.counts.originals() == sample.records.size
  claim any alignment: Alignment { call.bears_out(result, sample.records, alignment) }

  (fates, moved) = pair_records(sample.records, call.reading)

  // The returned records that aren't intact or altered are the invented ones.
  var counts = count_fates(fates, invented: 0, moved: moved.size)
  counts.invented = call.reading.records.size - counts.intact - counts.altered
  trial = trial_of(sample, damage, call, fates, counts)

  // This is the alignment that an examination would show. Only the proof makes it.
  spec alignment = Alignment {
    fates,
    invented: list_invented(fates, call.reading.records.size),
    moved,
  }

  prove call.bears_out(trial, sample.records, alignment)
  trial
}

fn trial_of<R: Key + Copy + Owned>(
  sample: Sample<R>,
  damage: Damage,
  call: Call<R>,
  fates: [Fate],
  counts: Counts,
) -> Trial {
  extra_loss = count_extra_loss(sample, damage, fates, counts)
  outcome = if call.has_crashed {
    :crashed
  } else {
    classify(sample.records, call.reading, fates, extra_loss)
  }

  Trial { damage, outcome, counts, extra_loss }
}

// The trial and the alignment are the ones that this call of the reader deserves.
pub spec fn Call.bears_out<R: Equal + Owned>(
  self,
  trial: Trial,
  originals: [R],
  alignment: Alignment,
) -> Bool {
  is_called_silent = trial.outcome is :silent_corruption
  trial.fits(originals, @reading, alignment)
    and keeps_rules_of_blame(is_called_silent, originals, @reading, alignment.fates)
    and (trial.outcome is :crashed) == @has_crashed
    and (not @has_crashed or trial.counts.lost == originals.size)
}

pub spec fn Examination.is_fair<R: Equal + Owned>(self, originals: [R]) -> Bool {
  @trial.fits(originals, @reading, @alignment)
}

// The alignment is true to the reading, and the trial's counts and outcome follow from the two.
spec fn Trial.fits<R: Equal + Owned>(
  self,
  originals: [R],
  reading: Reading<R>,
  alignment: Alignment,
) -> Bool {
  outcome_fits = if @outcome is :crashed {
    reading.records.size == 0
  } else {
    describes(@outcome, originals, reading, alignment.fates, @extra_loss)
  }

  alignment.is_faithful(originals, reading.records) and @counts.are_of(alignment) and outcome_fits
}
