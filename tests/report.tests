import damagemap { Kind, Plan, Span, survey }
import ./formats { checked, raw, read_raw, read_skipping }
import ./helpers { Made, map_of, map_size, worst_outcome_of }

test "a report shows the worst losses, the regions and what wasn't tested" {
  map = survey(raw("a\0b"), read_raw, Plan { kinds: [:zero_block, :cut_tail], block_size: 1 })
  expect "{map}" == """
    3 records in 3 bytes
    No spans were given, so any loss of two or more records is extra.
    No damage was lined up with records.

    damage          trials  excluded  worst loss  caused by  worst outcome      shown by
    flip a bit           0         0                         untested
    zero a block         2         1           1  zero 0..1  silent corruption  zero 0..1
    repeat a block       0         0                         untested
    swap blocks          0         0                         untested
    cut the tail         3         0           3  cut at 0   silent loss        cut at 0

    damage          bytes  worst outcome      worst loss
    flip a bit      0..3   untested
    zero a block    0..1   silent corruption           1
                    1..2   untested
                    2..3   silent corruption           1
    repeat a block  0..3   untested
    swap blocks     0..3   untested
    cut the tail    0..3   silent loss                 3

    """
}

test "a report by sector names their size, and still shows what wasn't tested" {
  map = survey(raw("a\0b"), read_raw, Plan { kinds: [:zero_block, :cut_tail], block_size: 1 })
  expect map.sector_report(2) == """
    {map.summary()}
    In sectors of 2 bytes
    damage          bytes  worst outcome      worst loss
    flip a bit      0..3   untested
    zero a block    0..1   silent corruption           1
                    1..2   untested
                    2..3   silent corruption           1
    repeat a block  0..3   untested
    swap blocks     0..3   untested
    cut the tail    0..2   silent loss                 3
                    2..3   silent loss                 1

    """
  expect map.sector_report(1).contains("\n\nIn sectors of 1 byte\ndamage  ")
}

test "an empty encoding's report by sector has no regions" {
  map = survey(raw(""), read_raw)
  expect map.sector_report(512)
    == "{map.summary()}\nIn sectors of 512 bytes\ndamage  bytes  worst outcome  worst loss\n"
}

expect survey(checked("a"), read_skipping).summary().starts_with("1 record in 2 bytes\n\ndamage")

// Splits a table into cells, which are at least two spaces apart. Empty cells and the heading are
// left out.
fn rows_of(table_text: Str) -> List<List<Text>> {
  table_text.lines()[1..].map(line => {
    line.split_text("  ").filter(cell => not cell.is_blank()).map(cell => copy cell.trim())
  })
}

test "the summary's worst outcome and worst loss can come from different, later trials" {
  map = survey(checked("ab"), read_skipping, Plan {
    kinds: [:cut_tail],
    span: Span { start: 1, end: 4 },
  })

  expect map.trials.map(trial => trial.outcome) == [:noticed, :silent_loss, :noticed]
  expect map.summary()
    .ends_with("cut the tail         3         0           2  cut at 1   silent loss    cut at 2\n")
}

fn worst_label(made: [Made]) -> Text { worst_outcome_of(made)?.label else "untested" }

test "the summary shows the worst of each kind's trials" (made: List<Made>) {
  expected = Kind.all.map(kind => {
    of_kind = made.filter(one => one.kind == kind)
    var row: List<Text> = [kind.label, "{of_kind.size}", "0"]
    if of_kind.map(one => one.loss()).max() is some(most) {
      row.push("{most}")
      if most > 0 {
        row.push("{of_kind.filter(one => one.loss() == most)[0].damage()}")
      }
    }

    label = worst_label(of_kind)
    row.push(label)
    if of_kind.first_where(one => one.outcome.label == label) is some(first) {
      row.push("{first.damage()}")
    }

    row
  })

  [_, table_text] = map_of(made).summary().split_text("\n\n").list() else panic("one table")
  expect rows_of(table_text) == expected
}

test "the report shows the worst trials of each range" (made: List<Made>) {
  var expected = List<List<Text>>()
  for kind in Kind.all {
    of_kind = made.filter(one => one.kind == kind)
    labels = List.filled_by(map_size, byte => worst_label(of_kind.filter(one => one.tests(byte))))
    var start = 0
    for end in 1..=map_size {
      if labels.get(end) == labels.get(start) { continue }
      var row: List<Text> = ["{start}..{end}", labels[start]]
      if start == 0 { row.insert(0, kind.label) }
      in_range = of_kind.filter(one => any byte in start..end { one.tests(byte) })
      if in_range.map(one => one.loss()).max() is some(most) { row.push("{most}") }
      expected.push(row)
      start = end
    }
  }

  map = map_of(made)
  regions = "{map}".strip_prefix("{map.summary()}\n") else panic("the summary comes first")
  expect rows_of(regions) == expected
}
