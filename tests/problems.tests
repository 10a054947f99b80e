// What ends a survey or an examination with no result. A cancel is in cancel.tests.

import damagemap { Damage, Plan, Problem, Sample, Span, examine, survey }
import sim
import ./formats { checked, raw, read_raw, read_skipping }
import ./helpers { span }

data DiskFull {}

test "a reader's own failure is passed on, and isn't taken for noticing the damage" {
  expect examine(raw("ab"), bytes => {
    if bytes.size < 2 { fail DiskFull {} }
    read_raw(bytes)
  }, :cut_tail(1)) fails DiskFull {}
}

test "the undamaged encoding has to give exactly the records" {
  (records, index) = each(("a", 1), ("aX", 1), ("abc", 2), ("ba", 0))
  sample = Sample { ..raw("ab"), records: records.bytes }
  expect examine(sample, read_raw, :cut_tail(0)) fails Problem.valid_encoding_misread(index)
}

test "the undamaged encoding has to be read with no error or crash" {
  expect examine(raw("ab"), read_skipping, :cut_tail(0)) fails Problem.valid_encoding_refused(
    "bad record"
  )

  sim.allow_panics(1)
  expect examine(
    raw("a"),
    bytes => read_raw(bytes[..2]),
    :cut_tail(0),
  ) fails Problem.valid_encoding_refused("the work panicked")
}

test "spans and damage have to fit the sample" {
  too_few = Sample { ..raw("ab"), spans: [Span { start: 0, end: 2 }] }
  expect examine(too_few, read_raw, :cut_tail(0)) fails Problem.wrong_span_count(1, 2)

  too_long = Sample { ..raw("a"), spans: [Span { start: 0, end: 2 }] }
  expect examine(too_long, read_raw, :cut_tail(0)) fails Problem.outside_encoding(2, 1)
  expect examine(raw("a"), read_raw, :cut_tail(1)) fails Problem.outside_encoding(2, 1)
}

test "damage at the largest offset is refused, and doesn't overflow" {
  damage = Damage.cut_tail(Size.largest())
  expect examine(raw("a"), read_raw, damage) fails Problem.outside_encoding(_, 1)
}

expect survey(checked("a"), read_raw) fails Problem.valid_encoding_misread(1)

test "a plan has to fit the encoding" {
  span = Span { start: 0, end: 2 }
  expect survey(raw("a"), read_raw, Plan { span }) fails Problem.outside_encoding(2, 1)
}

fn problem_of(sample: Sample<u8>, plan: Plan = Plan {}, warns: Bool = false) -> Text {
  _ = survey(sample, bytes => {
    var reading = read_raw(bytes)
    if warns { reading.suspect_all("bad header") }
    reading
  }, plan) catch problem {
    return "{problem}"
  }

  panic("the survey has a problem")
}

test "a problem says what's wrong" {
  sample = raw([1, 2])
  expect problem_of(Sample { ..sample, spans: [span(0, 1)] })
    == "each record needs one span, but there are 1 for 2"
  expect problem_of(sample, Plan { span: span(0, 3) })
    == "a range ends at 3, but the encoding ends at 2"
  expect problem_of(Sample { ..sample, records: [1, 5] })
    == "the undamaged encoding and the given records differ at record 1"
  expect problem_of(sample, warns: true)
    == "the reader couldn't read the undamaged encoding: bad header"
}
