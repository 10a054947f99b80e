// Turns trials into a map of outcomes by sector.

import ./numbers { Positive }
import ./regions { Region, Worst, covers, worse, worst_by_byte }
import ./span { Span }
import ./trial { Trial }

// Divides `size` bytes into regions, in order, where each tested byte shows the worst of its
// sector.
pub fn find_sector_regions(trials: [Trial], size: Size, sector_size: Positive) -> List<Region> {
  claim hides_nothing(result, trials, size)
  claim shows_sectors(result, trials, sector_size) and are_distinct(result)

  by_byte = worst_by_byte(trials, size)
  by_sector = worst_by_sector(by_byte, sector_size)

  // An untested byte doesn't take its sector's outcome, since it could do worse than those tested.
  merge_equal(List.filled_by(size, offset => {
    if by_byte[offset] is none { none } else { by_sector[offset / sector_size] }
  }))
}

fn worst_by_sector(by_byte: [Worst?], sector_size: Positive) -> List<Worst?> {
  claim result.size == by_byte.size.ceil_div(sector_size)
  claim every sector, worst in result { sums_up(worst, by_byte, sector, sector_size) }

  var by_sector = List<Worst?>.filled(by_byte.size.ceil_div(sector_size), none)
  for offset, worst in by_byte {
    sector = offset / sector_size
    if worst is some(found) { by_sector[sector] = worse(by_sector[sector], found) }
  }

  by_sector
}

// Joins neighbors only if both their outcome and their loss are the same.
fn merge_equal(by_byte: [Worst?]) -> List<Region> {
  claim covers(result, by_byte.size) and are_distinct(result)
  claim every region in result { is_level(region, by_byte) }

  var regions = List<Region>(), start = 0
  while start < by_byte.size {
    decreases by_byte.size - start

    var end = start + 1
    while end < by_byte.size and by_byte[end] == by_byte[start] { end += 1 }
    regions.push(Region { span: Span { start, end }, worst: by_byte[start] })
    start = end
  }

  regions
}

// Each byte is in exactly one region, is marked untested just if no trial tested it, and looks no
// safer than any trial that did.
pub spec fn hides_nothing(regions: [Region], trials: [Trial], size: Int) -> Bool {
  covers(regions, size) and every region in regions {
    every offset in region.span.start..region.span.end {
      (region.worst is not none) == (any trial in trials { trial.damage.tests(offset) })
        and every trial in trials {
          if trial.damage.tests(offset) { is_no_better(region.worst, trial) }
        }
    }
  }
}

// Each byte that's shown as tested has the worst outcome and the largest loss in its sector.
pub spec fn shows_sectors(regions: [Region], trials: [Trial], sector_size: Positive) -> Bool {
  every region in regions {
    every offset in region.span.start..region.span.end {
      if region.worst is some(shown) {
        is_worst_of(shown, trials, offset / sector_size, sector_size)
      }
    }
  }
}

// No region is empty, or shows the same as the one before it.
pub spec fn are_distinct(regions: [Region]) -> Bool {
  (every region in regions { region.span.start < region.span.end })
    and every at in 1..regions.size { regions[at - 1].worst != regions[at].worst }
}

spec fn is_worst_of(shown: Worst, trials: [Trial], sector: Int, sector_size: Positive) -> Bool {
  has_outcome = any trial in trials {
    tests_sector(trial, sector, sector_size) and shown.outcome == trial.outcome
  }

  has_loss = any trial in trials {
    tests_sector(trial, sector, sector_size)
      and shown.loss == trial.counts.altered + trial.counts.lost
  }

  has_outcome and has_loss and every trial in trials {
    if tests_sector(trial, sector, sector_size) { is_no_better(shown, trial) }
  }
}

spec fn tests_sector(trial: Trial, sector: Int, sector_size: Positive) -> Bool {
  any byte: Size { byte / sector_size == sector and trial.damage.tests(byte) }
}

spec fn is_no_better(worst: Worst?, trial: Trial) -> Bool {
  worst is some(shown)
    and shown.outcome.rank() >= trial.outcome.rank()
    and shown.loss >= trial.counts.altered + trial.counts.lost
}

// `worst` has the worst outcome and the largest loss of this sector's bytes.
spec fn sums_up(worst: Worst?, by_byte: [Worst?], sector: Int, sector_size: Positive) -> Bool {
  has_outcome = any at, byte in by_byte {
    at / sector_size == sector and byte?.outcome == worst?.outcome
  }

  has_loss = any at, byte in by_byte { at / sector_size == sector and byte?.loss == worst?.loss }
  (worst is none or (has_outcome and has_loss)) and every at, byte in by_byte {
    if at / sector_size == sector and byte is some(found) {
      worst is some(shown)
        and shown.outcome.rank() >= found.outcome.rank()
        and shown.loss >= found.loss
    }
  }
}

spec fn is_level(region: Region, by_byte: [Worst?]) -> Bool {
  region.span.end <= by_byte.size
    and every at in region.span.start..region.span.end { region.worst == by_byte[at] }
}
