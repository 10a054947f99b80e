// Damages a stored byte sequence region by region, and maps where its reader notices, recovers,
// loses extra records or silently returns wrong data.

pub module

import ./src/alignment
import ./src/damage
import ./src/outcome
import ./src/plan
import ./src/reading
import ./src/sample
import ./src/span

pub type Positive = plan.Positive

pub type Bit = damage.Bit

pub type Span = span.Span
pub type Kind = damage.Kind
pub type Damage = damage.Damage
pub type Plan = plan.Plan
pub type Alignment = alignment.Alignment
pub type Fate = alignment.Fate
pub type Counts = alignment.Counts
pub type Reading<R: Owned> = reading.Reading<R>
pub type Outcome = outcome.Outcome
pub type Sample<R: Owned> = sample.Sample<R>
