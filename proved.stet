// The claims that can't stand on the function that they're about: what a caller gets by leaving out
// `limits`, and how the damage of two plans compares.

import tasks { Limits }
import ./damagemap { Damage, DamageMap, Examination, Plan, Reading, Sample, Span, examine, survey }
import ./src/plan { planned_damage }

// The numbers in README.md, and no other limit. The claims of `survey` and `examine` carry these
// on to each call of the reader.
spec fn are_the_defaults(limits: Limits) -> Bool {
  limits == Limits { cpu: :total(2s), memory: 256 * 1024 * 1024 }
}

pub fn survey_by_default(
  sample: Sample<Text>,
  reader: concurrent fn([u8]) -> Reading<Text>,
) -> DamageMap {
  claim before survey(limits: given) { are_the_defaults(given) }

  survey(sample, reader)
}

pub fn examine_by_default(
  sample: Sample<Text>,
  reader: concurrent fn([u8]) -> Reading<Text>,
  damage: Damage,
) -> Examination<Text>? {
  claim before examine(limits: given) { are_the_defaults(given) }

  examine(sample, reader, damage)
}

// More block sizes and longer runs take no damage away.
pub proof fn widening_keeps_damage(plan: Plan, wider: Plan, size: Size, spans: [Span]) {
  require wider.kinds == plan.kinds, wider.span == plan.span, wider.stride == plan.stride
  require wider.longest_run >= plan.longest_run
  require every width in plan.more_block_sizes + [plan.block_size] {
    width == wider.block_size or wider.more_block_sizes.has(width)
  }

  claim if planned_damage(plan, size, spans) returns before
      and planned_damage(wider, size, spans) returns after {
    every damage in before { after.has(damage) }
  }
}

// The damage that's only there because of the spans splits none of them.
pub proof fn runs_split_no_span(plan: Plan, size: Size, spans: [Span]) {
  claim if planned_damage(plan, size, spans) returns all
      and planned_damage(plan, size, []) returns on_grid {
    every damage in all {
      on_grid.has(damage) or every span in spans { not damage.splits(span) }
    }
  }
}

// With a longest run of 0, spans make no difference to which damage is listed.
pub proof fn runs_can_be_turned_off(plan: Plan, size: Size, spans: [Span]) {
  require plan.longest_run == 0
  claim if planned_damage(plan, size, spans) returns all
      and planned_damage(plan, size, []) returns on_grid {
    every damage: Damage { all.has(damage) == on_grid.has(damage) }
  }
}
