// Turns trials into a map of outcomes by byte range.

import ./outcome { Outcome }
import ./span { Span }
import ./trial { Trial }

// The worst outcome of some trials, and the most records that any one of them altered or lost.
pub data Worst { outcome: Outcome, loss: Int }

// A run of bytes that each have the same worst outcome. `worst` is none if they're untested.
pub data Region { span: Span, worst: Worst? }

// Divides `size` bytes into regions, in order.
pub fn find_regions(trials: [Trial], size: Size) -> List<Region> {
  claim hides_nothing(result, trials, size) and shows_own_outcomes(result, trials)

  merge(worst_by_byte(trials, size), :same_outcome)
}

// The worst of the trials that tested each byte, or none if no trial did.
pub fn worst_by_byte(trials: [Trial], size: Size) -> List<Worst?> {
  claim result.size == size
  claim every trial in trials {
    every byte: Int {
      if trial.damage.tests(byte) { byte < size }
    }
  }

  claim every offset in 0..size { hides_no_trial(result[offset], trials, offset) }
  claim every offset in 0..size { has_real_outcome(result[offset], trials, offset) }
  claim every offset in 0..size { has_real_loss(result[offset], trials, offset) }

  var by_byte = List<Worst?>.filled(size, none)
  for index, trial in trials {
    invariant every offset in 0..size { hides_no_trial(by_byte[offset], trials[..index], offset) }

    found = Worst { outcome: trial.outcome, loss: trial.counts.loss() }
    [first, second] = trial.damage.sites()
    mark(edit by_byte, first, found)
    mark(edit by_byte, second, found)
  }

  by_byte
}

fn mark(edit by_byte: [Worst?], site: Span, found: Worst) {
  require site.end <= by_byte.size
  claim every at in 0..by_byte.size {
    by_byte[at]
      == if site.has(at) { some(worse((old by_byte)[at], found)) } else { (old by_byte)[at] }
  }

  for offset in site.start..site.end { by_byte[offset] = worse(by_byte[offset], found) }
}

// What neighboring bytes need to make one region.
pub type Joining = same_outcome | same_outcome_and_loss

// Joins neighbors into regions, each of which shows the largest loss of its bytes.
pub fn merge(by_byte: [Worst?], joining: Joining) -> List<Region> {
  claim covers(result, by_byte.size)
  claim every region in result { stands_for(region, by_byte, joining) }
  claim if joining is :same_outcome_and_loss { are_distinct(result) }

  var regions = List<Region>(), start = 0
  while start < by_byte.size {
    decreases by_byte.size - start

    next = region_from(by_byte, start, joining)
    regions.push(next)
    start = next.span.end
  }

  regions
}

fn region_from(by_byte: [Worst?], start: Size, joining: Joining) -> Region {
  require start < by_byte.size
  claim start == result.span.start < result.span.end and stands_for(result, by_byte, joining)

  var worst = by_byte[start], end = start + 1
  while end < by_byte.size and joining.joins(by_byte[start], by_byte[end]) {
    if edit worst is some(shown) and by_byte[end] is some(found) {
      shown.loss = max(shown.loss, found.loss)
    }

    end += 1
  }

  Region { span: Span { start, end }, worst }
}

fn Joining.joins(self, first: Worst?, next: Worst?) -> Bool {
  match self {
    :same_outcome => first?.outcome == next?.outcome
    :same_outcome_and_loss => first == next
  }
}

pub fn worse(so_far: Worst?, found: Worst) -> Worst {
  known = so_far else return found
  outcome = if found.outcome.severity() > known.outcome.severity() {
    found.outcome
  } else {
    known.outcome
  }

  Worst { outcome, loss: max(known.loss, found.loss) }
}

// The rule of every map, by sector or not: the regions cover `size` bytes, and none looks safer
// than its trials showed.
pub spec fn hides_nothing(regions: [Region], trials: [Trial], size: Int) -> Bool {
  covers(regions, size) and every region in regions {
    every offset in region.span.start..region.span.end {
      hides_no_trial(region.worst, trials, offset)
    }
  }
}

// Each tested byte shows the outcome of a trial that tested it, which isn't so by sector.
pub spec fn shows_own_outcomes(regions: [Region], trials: [Trial]) -> Bool {
  every region in regions {
    every offset in region.span.start..region.span.end {
      has_real_outcome(region.worst, trials, offset)
    }
  }
}

// No region is empty, or shows the same as the one before it.
pub spec fn are_distinct(regions: [Region]) -> Bool {
  (every region in regions { region.span.start < region.span.end })
    and every at in 1..regions.size { regions[at - 1].worst != regions[at].worst }
}

// Each byte is in exactly one region.
spec fn covers(regions: [Region], size: Int) -> Bool {
  if regions.size == 0 { return size == 0 }
  regions[0].span.start == 0
    and regions[regions.size - 1].span.end == size
    and every at in 1..regions.size { regions[at - 1].span.end == regions[at].span.start }
}

// The byte is marked untested just if no trial tested it, and looks no safer than any that did.
spec fn hides_no_trial(worst: Worst?, trials: [Trial], offset: Int) -> Bool {
  (worst is not none) == (any trial in trials { trial.damage.tests(offset) })
    and every trial in trials {
      if trial.damage.tests(offset) { is_no_better(worst, trial) }
    }
}

pub spec fn is_no_better(worst: Worst?, trial: Trial) -> Bool {
  worst is some(shown)
    and shown.outcome.rank() >= trial.outcome.rank()
    and shown.loss >= trial.counts.altered + trial.counts.lost
}

// Any outcome that the byte shows is that of a trial that tested it.
spec fn has_real_outcome(worst: Worst?, trials: [Trial], offset: Int) -> Bool {
  worst is none or any trial in trials {
    trial.damage.tests(offset) and worst?.outcome == trial.outcome
  }
}

// Any loss that the byte shows is that of a trial that tested it.
spec fn has_real_loss(worst: Worst?, trials: [Trial], offset: Int) -> Bool {
  worst is none or any trial in trials {
    trial.damage.tests(offset) and worst?.loss == trial.counts.altered + trial.counts.lost
  }
}

spec fn stands_for(region: Region, by_byte: [Worst?], joining: Joining) -> Bool {
  region.span.end <= by_byte.size and every at in region.span.start..region.span.end {
    match joining {
      :same_outcome => is_as_bad(region.worst, by_byte[at])
      :same_outcome_and_loss => region.worst == by_byte[at]
    }
  }
}

spec fn is_as_bad(whole: Worst?, byte: Worst?) -> Bool {
  found = byte else return whole is none
  whole is some(shown) and shown.outcome == found.outcome and shown.loss >= found.loss
}
