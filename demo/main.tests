import damagemap { DamageMap, Kind, Plan }
import system { FakeLog, FakeStdout }
import ../tests/helpers { described }

test "numbering the entries ends silent corruption and extra loss, but a cut can still be missed" {
  var stdout = FakeStdout.new()
  code = with Console = edit stdout, Log = FakeLog.new() { main() }
  expect code == 0

  printed = stdout.out.utf8_lossy()
  (plain, rest) = printed.cut_text("Numbered log")
  expect plain.contains("silent corruption") and plain.contains("extra loss")
  expect plain.contains("silently gives: open ann, open ann, pay 125, open bob")

  numbered = rest else panic("both designs are printed")
  expect not numbered.contains("corruption") and not numbered.contains("extra loss")
  expect numbered.contains("silent loss")
}

fn plain_log() -> Sample<Text> { write_log((_, entry) => copy entry.bytes) }

fn worst_of(map: DamageMap, kind: Kind) -> Text {
  trial = map.worst_outcome(kind) else panic("the kind was tried")
  "{trial.outcome.label}: {trial.damage}"
}

test "only damage to whole frames finds the plain log's replay" {
  plain = plain_log()
  expect plain.encoding.size == 77
  expect plain.spans.map(spans => spans.map(span => span.start)) == [0, 13, 25, 38, 49, 63]

  map = survey(plain, read_plain)
  expect map.trials_of(:repeat_block).size == 11 and map.trials_of(:swap_blocks).size == 9
  expect map.count(:silent_corruption) == 11
  expect worst_of(map, :repeat_block) == "silent corruption: repeat 0..13"
  expect worst_of(map, :swap_blocks) == "silent corruption: swap 0..13 with 13..25"

  worst = map.worst_loss(:repeat_block) else panic("repeats were tried")
  expect worst.counts.loss() == 5 and "{worst.damage}" == "repeat 0..16"

  on_grid = survey(plain, read_plain, Plan { longest_run: 0 })
  expect on_grid.trials_of(:repeat_block).size == 5 and on_grid.trials_of(:swap_blocks).size == 4
  expect on_grid.count(:silent_corruption) == 0
  expect on_grid.worst_outcome(:repeat_block)?.outcome == :extra_loss
  expect on_grid.worst_outcome(:swap_blocks)?.outcome == :extra_loss
}

test "blocks that happen to line up with frames still find it" {
  plan = Plan { block_size: 25, longest_run: 0 }
  trial = survey(plain_log(), read_plain, plan).trials
      .first_where(one => one.outcome is :silent_corruption)
    else panic("there's a replay")
  found = examine(plain_log(), read_plain, trial.damage) else panic("a trial changes the bytes")
  expect found.reading.records.join(", ")
    .starts_with("open ann, pay 125, open ann, pay 125, open bob")
}

test "the plain log's cuts, by sector" {
  expect described(survey(plain_log(), read_plain).sector_regions_of(:cut_tail, 16))
    == "0..16 silent loss 6, 16..32 silent loss 5, 32..48 silent loss 4, 48..64 silent loss 3, "
      + "64..77 noticed 1"
}

test "all of the plain log's damage, by sector" {
  expect described(survey(plain_log(), read_plain).sector_regions(16))
    == "0..32 silent corruption 6, 32..48 silent corruption 5, 48..64 silent corruption 4, "
      + "64..77 silent corruption 3"
}

test "sectors of one byte part the losses that plain regions join" {
  map = survey(plain_log(), read_plain)
  expect described(map.sector_regions_of(:flip_bit, 1))
    == "0..13 extra loss 6, 13..25 extra loss 5, 25..38 extra loss 4, 38..49 extra loss 3, "
      + "49..63 extra loss 2, 63..77 noticed 1"
  expect described(map.regions_of(:flip_bit)) == "0..63 extra loss 6, 63..77 noticed 1"
}

test "a sector's worst outcome and largest loss can come from different repeats" {
  expect described(survey(plain_log(), read_plain).sector_regions_of(:repeat_block, 32))
    == "0..32 silent corruption 5, 32..64 silent corruption 3, 64..77 silent corruption 0"
}

test "the plain log's report, by sector" {
  map = survey(plain_log(), read_plain)
  expect map.sector_report(4096) == """
    {map.summary()}
    In sectors of 4,096 bytes
    damage          bytes  worst outcome      worst loss
    flip a bit      0..77  extra loss                  6
    zero a block    0..77  extra loss                  6
    repeat a block  0..77  silent corruption           5
    swap blocks     0..77  silent corruption           6
    cut the tail    0..77  silent loss                 6

    """
}
