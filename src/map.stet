// The results of a survey.

import ./damage { Damage, Kind }
import ./numbers { Positive }
import ./outcome { Outcome }
import ./regions { Region, are_distinct, find_regions, hides_nothing, shows_own_outcomes }
import ./report
import ./sectors { find_sector_regions, shows_sectors }
import ./trial { Trial }

// - `size`: the encoding's size in bytes.
// - `has_spans`: whether the sample said where its records lie, which decides what a loss of extra
//   records means.
// - `excluded`: the planned damage that would have left the bytes unchanged.
pub data DamageMap {
  size: Size,
  record_count: Size,
  has_spans: Bool,
  trials: List<Trial>,
  excluded: List<Damage>,
}

pub DamageMap is Shown {
  fn text(self) -> Text { report.full_report(self) }
}

// The first part of the map's text, which has the worst that each kind of damage did.
pub fn DamageMap.summary(self) -> Text { report.summary(self) }

// The map's text, with the regions by sector in its second table.
pub fn DamageMap.sector_report(self, sector_size: Positive) -> Text {
  report.sector_report(self, sector_size)
}

// The worst outcome in each range of bytes, from the first byte to the last.
pub fn DamageMap.regions(self) -> List<Region> {
  claim hides_nothing(result, @trials, @size) and shows_own_outcomes(result, @trials)

  find_regions(@trials, @size)
}

// The same, for one kind of damage.
pub fn DamageMap.regions_of(self, kind: Kind) -> List<Region> {
  spec of_kind = @trials.filter(trial => trial.damage.kind() == kind)

  claim hides_nothing(result, of_kind, @size) and shows_own_outcomes(result, of_kind)

  find_regions(@trials_of(kind), @size)
}

// The regions by sector. Each tested byte shows the worst outcome and the largest loss of the
// trials that tested any byte of its sector. The other bytes stay untested.
pub fn DamageMap.sector_regions(self, sector_size: Positive) -> List<Region> {
  claim hides_nothing(result, @trials, @size)
  claim shows_sectors(result, @trials, sector_size) and are_distinct(result)

  find_sector_regions(@trials, @size, sector_size)
}

// The same, for one kind of damage.
pub fn DamageMap.sector_regions_of(self, kind: Kind, sector_size: Positive) -> List<Region> {
  spec of_kind = @trials.filter(trial => trial.damage.kind() == kind)

  claim hides_nothing(result, of_kind, @size)
  claim shows_sectors(result, of_kind, sector_size) and are_distinct(result)

  find_sector_regions(@trials_of(kind), @size, sector_size)
}

// How many trials had this outcome.
pub fn DamageMap.count(self, outcome: Outcome) -> Size {
  claim (result == 0) == every trial in @trials { trial.outcome != outcome }

  @trials.count(trial => trial.outcome == outcome)
}

// The trials that tested this byte.
pub fn DamageMap.trials_at(self, offset: Size) -> List<Trial> {
  claim result == @trials.filter(trial => trial.damage.tests(offset))

  @trials.filter(trial => trial.damage.sites().any(site => site.has(offset)))
}

// The first trial of this kind that altered or lost the most records, or none if there was no
// trial.
pub fn DamageMap.worst_loss(self, kind: Kind) -> Trial? {
  claim if result is some(worst) { @trials.has(worst) and worst.damage.kind() == kind }
  claim every trial in @trials {
    if trial.damage.kind() == kind {
      result is some(worst)
        and worst.counts.altered + worst.counts.lost >= trial.counts.altered + trial.counts.lost
    }
  }

  @trials_of(kind).max_by(trial => trial.counts.loss())
}

// The first trial of this kind that had its worst outcome, or none if there was no trial.
pub fn DamageMap.worst_outcome(self, kind: Kind) -> Trial? {
  claim if result is some(worst) {
    worst.damage.kind() == kind and any at, trial in @trials {
      trial == worst and every earlier in @trials[..at] {
        if earlier.damage.kind() == kind { earlier.outcome.rank() < worst.outcome.rank() }
      }
    }
  }

  claim every trial in @trials {
    if trial.damage.kind() == kind {
      result is some(worst) and worst.outcome.rank() >= trial.outcome.rank()
    }
  }

  @trials_of(kind).max_by(trial => trial.outcome.severity())
}

pub fn DamageMap.trials_of(self, kind: Kind) -> List<Trial> {
  @trials.filter(trial => trial.damage.kind() == kind)
}
