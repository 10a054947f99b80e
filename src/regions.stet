// Turns trials into a map of outcomes by byte range.

import ./outcome { Outcome }
import ./span { Span }
import ./trial { Trial }

// The worst outcome of some trials, and the most records that any one of them altered or lost.
pub data Worst { outcome: Outcome, loss: Int }

// A run of bytes that each have the same worst outcome. `worst` is none if they're untested.
pub data Region { span: Span, worst: Worst? }

// Divides `size` bytes into regions, in order.
pub fn find_regions(trials: [Trial], size: Size) -> List<Region> {
  claim is_honest_map(result, trials, size)

  merge(worst_by_byte(trials, size))
}

// The worst of the trials that tested each byte, or none if no trial did.
pub fn worst_by_byte(trials: [Trial], size: Size) -> List<Worst?> {
  claim result.size == size
  claim every trial in trials {
    every byte: Int {
      if trial.damage.tests(byte) { byte < size }
    }
  }

  claim every offset in 0..size { is_honest(result[offset], trials, offset) }
  claim every offset in 0..size { has_real_loss(result[offset], trials, offset) }

  var by_byte = List<Worst?>.filled(size, none)
  for index, trial in trials {
    invariant every offset in 0..size { is_honest(by_byte[offset], trials[..index], offset) }

    found = Worst { outcome: trial.outcome, loss: trial.counts.loss() }
    [first, second] = trial.damage.sites()
    mark(edit by_byte, first, found)
    mark(edit by_byte, second, found)
  }

  by_byte
}

fn mark(edit by_byte: [Worst?], site: Span, found: Worst) {
  require site.end <= by_byte.size
  claim every at in 0..by_byte.size {
    by_byte[at]
      == if site.has(at) { some(worse((old by_byte)[at], found)) } else { (old by_byte)[at] }
  }

  for offset in site.start..site.end { by_byte[offset] = worse(by_byte[offset], found) }
}

fn merge(by_byte: [Worst?]) -> List<Region> {
  claim covers(result, by_byte.size)
  claim every region in result { stands_for(region, by_byte) }

  var regions = List<Region>(), start = 0
  while start < by_byte.size {
    decreases by_byte.size - start

    next = region_from(by_byte, start)
    regions.push(next)
    start = next.span.end
  }

  regions
}

fn region_from(by_byte: [Worst?], start: Size) -> Region {
  require start < by_byte.size
  claim start == result.span.start < result.span.end and stands_for(result, by_byte)

  var worst = by_byte[start], end = start + 1
  while end < by_byte.size and by_byte[end]?.outcome == worst?.outcome {
    if by_byte[end] is some(found) { worst = worse(worst, found) }
    end += 1
  }

  Region { span: Span { start, end }, worst }
}

pub fn worse(so_far: Worst?, found: Worst) -> Worst {
  known = so_far else return found
  outcome = if found.outcome.severity() > known.outcome.severity() {
    found.outcome
  } else {
    known.outcome
  }

  Worst { outcome, loss: max(known.loss, found.loss) }
}

// The regions cover `size` bytes, and are honest about each.
pub spec fn is_honest_map(regions: [Region], trials: [Trial], size: Int) -> Bool {
  covers(regions, size) and every region in regions {
    every offset in region.span.start..region.span.end { is_honest(region.worst, trials, offset) }
  }
}

// Each byte is in exactly one region.
pub spec fn covers(regions: [Region], size: Int) -> Bool {
  if regions.size == 0 { return size == 0 }
  regions[0].span.start == 0
    and regions[regions.size - 1].span.end == size
    and every at in 1..regions.size { regions[at - 1].span.end == regions[at].span.start }
}

// The byte is marked untested just if no trial tested it. Otherwise it shows the outcome of a trial
// that did, and none of those was any worse.
spec fn is_honest(worst: Worst?, trials: [Trial], offset: Int) -> Bool {
  is_seen = worst is none or any trial in trials {
    trial.damage.tests(offset) and worst?.outcome == trial.outcome
  }

  is_seen and every trial in trials {
    if trial.damage.tests(offset) {
      worst is some(shown)
        and shown.outcome.rank() >= trial.outcome.rank()
        and shown.loss >= trial.counts.altered + trial.counts.lost
    }
  }
}

// Any loss that the byte shows is that of a trial that tested it.
spec fn has_real_loss(worst: Worst?, trials: [Trial], offset: Int) -> Bool {
  worst is none or any trial in trials {
    trial.damage.tests(offset) and worst?.loss == trial.counts.altered + trial.counts.lost
  }
}

spec fn stands_for(region: Region, by_byte: [Worst?]) -> Bool {
  region.span.end <= by_byte.size
    and every at in region.span.start..region.span.end { is_as_bad(region.worst, by_byte[at]) }
}

spec fn is_as_bad(whole: Worst?, byte: Worst?) -> Bool {
  found = byte else return whole is none
  whole is some(shown) and shown.outcome == found.outcome and shown.loss >= found.loss
}
