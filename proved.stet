// What a caller gets by leaving out `limits`, which no claim on `survey` or `examine` can say.
// Their own claims carry these limits on to each call of the reader.

import tasks { Limits }
import ./damagemap { Damage, DamageMap, Examination, Reading, Sample, examine, survey }

// The numbers in README.md, and no other limit.
spec fn are_the_defaults(limits: Limits) -> Bool {
  limits == Limits { cpu: :total(2s), memory: 256 * 1024 * 1024 }
}

pub fn survey_by_default(
  sample: Sample<Text>,
  reader: concurrent fn([u8]) -> Reading<Text>,
) -> DamageMap {
  claim before survey(limits: given) { are_the_defaults(given) }

  survey(sample, reader)
}

pub fn examine_by_default(
  sample: Sample<Text>,
  reader: concurrent fn([u8]) -> Reading<Text>,
  damage: Damage,
) -> Examination<Text>? {
  claim before examine(limits: given) { are_the_defaults(given) }

  examine(sample, reader, damage)
}
