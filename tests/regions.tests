import damagemap { Plan, Span, survey }
import ./formats { checked, raw, read_raw, read_skipping, read_until_error }
import ./helpers { described }

expect survey(raw(""), read_raw).regions() == []
expect described(survey(raw("ab"), read_raw, Plan { kinds: [] }).regions()) == "0..2 untested"

test "neighbors with the same outcome make one region, with their largest loss" {
  map = survey(checked("abc"), read_until_error)
  expect described(map.regions_of(:flip_bit)) == "0..4 extra loss 3, 4..6 noticed 1"
}

test "a byte shows the worst of all kinds of damage" {
  map = survey(checked("ab"), read_skipping, Plan { kinds: [:flip_bit, :cut_tail] })
  expect described(map.regions())
    == "0..1 silent loss 2, 1..2 noticed 2, 2..3 silent loss 1, 3..4 noticed 1"
}

test "bytes that the plan leaves out stay untested" {
  plan = Plan { kinds: [:flip_bit], span: Span { start: 1, end: 5 }, stride: 3 }
  expect described(survey(checked("abc"), read_skipping, plan).regions())
    == "0..1 untested, 1..2 noticed 1, 2..4 untested, 4..5 noticed 1, 5..6 untested"
}

test "a block whose damage was excluded stays untested" {
  map = survey(raw("ab\0\0c"), read_raw, Plan { block_size: 2 })
  expect described(map.regions_of(:zero_block))
    == "0..2 silent corruption 2, 2..4 untested, 4..5 silent corruption 1"
}

type Records = List<u8> where it.size <= 8
type Small = Int where 1 <= it <= 5

test "regions are exactly as bad as their trials" (
  records: Records,
  block_size: Small,
  stride: Small,
) {
  map = survey(checked(records), read_until_error, Plan { block_size, stride })
  regions = map.regions()
  for index, region in regions {
    var losses = List<Int>()
    for offset in region.span.start..region.span.end {
      trials = map.trials_at(offset)
      expect region.worst?.outcome == trials.max_by(trial => trial.outcome.severity())?.outcome
      losses.extend(trials.map(trial => trial.counts.loss()))
    }

    expect region.worst?.loss == losses.max()
    if index > 0 {
      expect region.worst?.outcome != regions[index - 1].worst?.outcome
    }
  }
}
