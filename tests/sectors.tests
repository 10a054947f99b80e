import damagemap { Kind, Plan, Region, Worst, survey }
import ./formats { checked, raw, read_raw, read_skipping, read_until_error }
import ./helpers { Made, described, map_of, map_size, span, worst_outcome_of }

expect survey(raw(""), read_raw).sector_regions(512) == []
expect survey(raw(""), read_raw).sector_regions_of(each(Kind.all), 512) == []

expect described(survey(raw("abc"), read_raw, Plan { kinds: [] }).sector_regions(2))
  == "0..3 untested"

test "a trial counts in each sector that it tested" {
  plan = Plan { kinds: [:zero_block], block_size: 3 }
  map = survey(raw([1, 2, 3, 4, 5, 6, 7, 8]), read_raw, plan)
  expect map.trials.map(trial => "{trial.damage}") == ["zero 0..3", "zero 3..6", "zero 6..8"]
  expect described(map.sector_regions_of(:zero_block, 2))
    == "0..6 silent corruption 3, 6..8 silent corruption 2"
  expect described(map.sector_regions_of(:zero_block, 4)) == "0..8 silent corruption 3"
}

test "a sector can be as large as the encoding, or larger" {
  map = survey(checked("abc"), read_until_error)
  expect described(map.sector_regions_of(:flip_bit, each(6, 7, Int.max_value())))
    == "0..6 extra loss 3"
}

test "sectors start at byte 0, and bytes outside the plan's range stay untested" {
  map = survey(checked("abcd"), read_until_error, Plan { kinds: [:flip_bit], span: span(1, 7) })
  expect described(map.sector_regions(4))
    == "0..1 untested, 1..4 extra loss 4, 4..7 extra loss 2, 7..8 untested"
}

test "bytes that a stride skips stay untested, and the others show their sector's worst" {
  map = survey(checked("abcd"), read_until_error, Plan { kinds: [:flip_bit], stride: 3 })
  expect described(map.sector_regions(5))
    == "0..1 extra loss 4, 1..3 untested, 3..4 extra loss 4, 4..6 untested, 6..7 noticed 1, "
      + "7..8 untested"
}

test "an excluded block stays untested for its kind, in a sector that was otherwise tested" {
  map = survey(raw("ab\0\0c"), read_raw, Plan { kinds: [:zero_block, :flip_bit], block_size: 2 })
  expect described(map.sector_regions_of(:zero_block, 8))
    == "0..2 silent corruption 2, 2..4 untested, 4..5 silent corruption 2"
  expect described(map.sector_regions(8)) == "0..5 silent corruption 2"
}

test "noticed cuts don't vouch for the cuts that weren't tried" {
  plan = Plan { kinds: [:cut_tail], span: span(1, 4), stride: 2, longest_run: 0 }
  expect described(survey(checked("ab"), read_skipping, plan).sector_regions(4))
    == "0..1 untested, 1..2 noticed 2, 2..3 untested, 3..4 noticed 2"
  expect described(survey(checked("ab"), read_skipping).sector_regions_of(:cut_tail, 4))
    == "0..4 silent loss 2"
}

type SectorSize = Int where 1 <= it <= map_size + 1

fn worst_of(made: [Made]) -> Worst? {
  Worst { outcome: try worst_outcome_of(made), loss: try made.map(one => one.loss()).max() }
}

// The regions by sector, worked out slowly from README.md's words.
fn model(made: [Made], sector_size: SectorSize) -> List<Region> {
  var regions = List<Region>()
  for start in 0..map_size by sector_size {
    end = min(start + sector_size, map_size)
    of_sector = worst_of(made.filter(one => any byte in start..end { one.tests(byte) }))
    for byte in start..end {
      worst = if made.any(one => one.tests(byte)) { of_sector } else { none }
      if edit regions.last() is some(last) and last.worst == worst {
        last.span.end += 1
      } else {
        regions.push(Region { span: span(byte, byte + 1), worst })
      }
    }
  }

  regions
}

test "regions by sector match a plain model" (made: List<Made>, sector_size: SectorSize) {
  map = map_of(made)
  expect map.sector_regions(sector_size) == model(made, sector_size)
  for kind in Kind.all {
    expect map.sector_regions_of(kind, sector_size)
      == model(made.filter(one => one.kind == kind), sector_size)
  }
}
