// Damage that's lined up with records.

import damagemap { DamageMap, Kind, Plan, Reading, Sample, Span, Trial, survey }
import ./formats { checked, read_raw, read_until_error, spanned, survey_scripted }
import ./helpers { span }

fn listed(trials: [Trial]) -> Text { trials.map(trial => "{trial.damage}").join(", ") }

fn read_fields(bytes: [u8]) -> Reading<Text> {
  Reading.of(bytes[1..].split(',').map(field => field.utf8_lossy()))
}

test "a swap of frames leaves the bytes between them in place, and untested" {
  sample = Sample<Text> {
    encoding: "#AB,C,DEF".bytes,
    records: ["AB", "C", "DEF"],
    spans: [span(1, 3), span(4, 5), span(6, 9)],
  }

  map = survey(sample, read_fields, Plan { kinds: [:swap_blocks] })
  expect listed(map.trials) == "swap 1..3 with 4..5, swap 4..5 with 6..9"
  expect map.trials.map(trial => trial.damage.apply(sample.encoding).utf8_lossy())
    == ["#C,AB,DEF", "#AB,DEF,C"]
  expect map.trials.all(trial => trial.outcome == :silent_corruption and trial.counts.loss() == 0)
  expect map.regions().filter(region => region.worst is none).map(region => region.span)
    == [span(0, 1), span(3, 4), span(5, 6)]
  expect List.filled_by(9, byte => map.trials_at(byte).size) == [0, 1, 1, 0, 2, 0, 1, 1, 1]
}

fn read_without_doubles(bytes: [u8]) -> Reading<u8> {
  var reading = Reading<u8>()
  for at, byte in bytes {
    if bytes.get(at - 1) == byte { reading.add_error("repeated") } else { reading.add(byte) }
  }

  reading
}

fn repeats_up_to(longest_run: Int) -> DamageMap {
  plan = Plan { kinds: [:repeat_block], block_size: 1, longest_run }
  survey(spanned([1, 2, 3]), read_without_doubles, plan)
}

test "a longer run finds a replay that one frame doesn't" {
  expect repeats_up_to(1).trials.map(trial => trial.outcome) == [:recovered, :recovered, :recovered]

  trials = repeats_up_to(2).trials
  expect listed(trials) == "repeat 0..1, repeat 0..2, repeat 1..2, repeat 1..3, repeat 2..3"
  expect listed(trials.filter(trial => trial.outcome == :silent_corruption))
    == "repeat 0..2, repeat 1..3"
  expect listed(repeats_up_to(each(9, Int.max_value())).trials)
    == "repeat 0..1, repeat 0..2, repeat 0..3, repeat 1..2, repeat 1..3, repeat 2..3"
}

// Surveys the bytes from 1 to `size`, with a reader that refuses any others.
fn survey_layout(size: Size, spans: [Span], plan: Plan) -> DamageMap {
  encoding = List.filled_by(size, at => u8(at + 1))
  records = List.filled_by(spans.size, at => u8(at))
  survey_scripted(
    Sample { encoding, records, spans: copy spans },
    Reading<u8>.refused("damaged"),
    plan,
  )
}

test "spans that share bytes make one frame, which has to be inside the plan's range" {
  spans = [span(8, 12), span(0, 3), span(2, 5), span(4, 6), span(7, 7)]
  plan = Plan { kinds: [:zero_block, :swap_blocks] }
  expect listed(survey_layout(12, spans, plan).trials)
    == "zero 0..6, zero 0..12, zero 8..12, swap 0..6 with 8..12"
  expect listed(survey_layout(12, spans, Plan { ..plan, span: span(1, 12) }).trials)
    == "zero 1..12, zero 8..12"
}

test "the stride thins runs, but not the runs that they're swapped with" {
  spans = [span(0, 2), span(2, 5), span(5, 6), span(6, 9), span(9, 10)]
  map = survey_layout(10, spans, Plan { stride: 4 })
  expect listed(map.trials_of(:repeat_block))
    == "repeat 0..2, repeat 0..10, repeat 5..6, repeat 9..10"
  expect listed(map.trials_of(:swap_blocks)) == "swap 0..2 with 2..5, swap 5..6 with 6..9"
  expect listed(map.trials_of(:cut_tail)) == "cut at 0, cut at 4, cut at 5, cut at 8, cut at 9"
}

test "damage that both a block and a frame lead to is tried or excluded once" {
  map = survey(spanned([7, 7, 0]), read_raw, Plan {
    kinds: [:zero_block, :swap_blocks],
    block_size: 1,
  })

  expect listed(map.trials) == "zero 0..1, zero 1..2, swap 1..2 with 2..3"
  expect map.excluded.map(damage => "{damage}") == ["zero 2..3", "swap 0..1 with 1..2"]
}

type Records = List<u8> where it.size <= 6
type Small = Int where 1 <= it <= 5
type Run = Int where 0 <= it <= 3

test "another block size or a longer run keeps every trial as it was" (
  records: Records,
  block_size: Small,
  added: Small,
  stride: Small,
  longest_run: Run,
) {
  sample = checked(records)
  plan = Plan { block_size, stride, longest_run }
  before = survey(sample, read_until_error, plan)
  for wider in [
    Plan { ..plan, more_block_sizes: [added] },
    Plan { ..plan, longest_run: longest_run + 1 },
  ] {
    after = survey(sample, read_until_error, wider)
    expect after.trials.filter(trial => before.trials.has(trial)) == before.trials
  }
}
