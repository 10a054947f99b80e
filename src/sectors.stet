// Turns trials into a map of outcomes by sector.

import ./numbers { Positive }
import ./regions {
  Region, Worst, are_distinct, hides_nothing, is_no_better, merge, worse, worst_by_byte,
}
import ./trial { Trial }

// Divides `size` bytes into regions, in order, where each tested byte shows the worst of its
// sector.
pub fn find_sector_regions(trials: [Trial], size: Size, sector_size: Positive) -> List<Region> {
  claim hides_nothing(result, trials, size)
  claim shows_sectors(result, trials, sector_size) and are_distinct(result)

  by_byte = worst_by_byte(trials, size)
  by_sector = worst_by_sector(by_byte, sector_size)

  // An untested byte doesn't take its sector's outcome, since it could do worse than those tested.
  shown = List.filled_by(size, offset => {
    if by_byte[offset] is none { none } else { by_sector[offset / sector_size] }
  })

  merge(shown, :same_outcome_and_loss)
}

fn worst_by_sector(by_byte: [Worst?], sector_size: Positive) -> List<Worst?> {
  claim result.size == by_byte.size.ceil_div(sector_size)
  claim every sector, worst in result { sums_up(worst, by_byte, sector, sector_size) }

  var by_sector = List<Worst?>.filled(by_byte.size.ceil_div(sector_size), none)
  for offset, worst in by_byte {
    sector = offset / sector_size
    if worst is some(found) { by_sector[sector] = worse(by_sector[sector], found) }
  }

  by_sector
}

// Each byte that's shown as tested has the worst outcome and the largest loss in its sector.
pub spec fn shows_sectors(regions: [Region], trials: [Trial], sector_size: Positive) -> Bool {
  every region in regions {
    every offset in region.span.start..region.span.end {
      if region.worst is some(shown) {
        is_worst_of(shown, trials, offset / sector_size, sector_size)
      }
    }
  }
}

spec fn is_worst_of(shown: Worst, trials: [Trial], sector: Int, sector_size: Positive) -> Bool {
  has_outcome = any trial in trials {
    tests_sector(trial, sector, sector_size) and shown.outcome == trial.outcome
  }

  has_loss = any trial in trials {
    tests_sector(trial, sector, sector_size)
      and shown.loss == trial.counts.altered + trial.counts.lost
  }

  has_outcome and has_loss and every trial in trials {
    if tests_sector(trial, sector, sector_size) { is_no_better(shown, trial) }
  }
}

spec fn tests_sector(trial: Trial, sector: Int, sector_size: Positive) -> Bool {
  any byte: Size { byte / sector_size == sector and trial.damage.tests(byte) }
}

// `worst` has the worst outcome and the largest loss of this sector's bytes.
spec fn sums_up(worst: Worst?, by_byte: [Worst?], sector: Int, sector_size: Positive) -> Bool {
  has_outcome = any at, byte in by_byte {
    at / sector_size == sector and byte?.outcome == worst?.outcome
  }

  has_loss = any at, byte in by_byte { at / sector_size == sector and byte?.loss == worst?.loss }
  (worst is none or (has_outcome and has_loss)) and every at, byte in by_byte {
    if at / sector_size == sector and byte is some(found) {
      worst is some(shown)
        and shown.outcome.rank() >= found.outcome.rank()
        and shown.loss >= found.loss
    }
  }
}
