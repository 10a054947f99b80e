// Which wrong records a warning excuses, and which of two equal records gets the blame. Real
// readers come first, and then scripted readings whose wrong records are known.

import damagemap { Damage, Examination, Outcome, Plan, Reading, Sample, examine, survey }
import random
import ./formats { examine_scripted, of_records, raw, read_raw, spanned, survey_scripted }
import ./helpers { can_be_picked, span }

const flips = Plan { kinds: [:flip_bit] }

type Warning = about_it | about_all | about_another | unrelated

test "only a warning that covers a wrong record keeps it from being silent corruption" {
  warning = each(Warning.all)
  map = survey(raw("a"), bytes => {
    if bytes == "a" { return read_raw(bytes) }
    var reading = Reading<u8>()
    if warning is :about_it { reading.add_suspect(bytes[0], "bad") } else { reading.add(bytes[0]) }
    match warning {
      :about_it => {}
      :about_all => reading.suspect_all("bad")
      :about_another => reading.add_suspect('a', "bad")
      :unrelated => reading.add_error("bad")
    }

    reading
  }, flips)

  is_covered = warning is :about_it | :about_all
  expect map.count(if is_covered { :flagged_corruption } else { :silent_corruption }) == 8
}

// Records should rise. Of two that don't, this warns about the first.
fn read_rising(bytes: [u8]) -> Reading<u8> {
  var reading = Reading<u8>()
  for at, record in bytes {
    if bytes.get(at + 1) is some(next) and next <= record {
      reading.add_suspect(record, "doesn't rise")
    } else {
      reading.add(record)
    }
  }

  reading
}

test "a warning about a true record doesn't cover a neighbor that was changed to equal it" {
  // This flip turns 4, 5, 9 into 4, 4, 9.
  trial = survey(raw([4, 5, 9]), read_rising, flips).trials_at(1)[0]
  expect trial.damage == :flip_bit(1, 0) and trial.counts.altered == 1
  expect trial.outcome == :silent_corruption
}

// Warns about a byte that equals the one before it, and stops there.
fn read_until_repeat(bytes: [u8]) -> Reading<u8> {
  var reading = Reading<u8>()
  for at, byte in bytes {
    if bytes.get(at - 1) == byte {
      reading.add_suspect(byte, "repeated")
      break
    }

    reading.add(byte)
  }

  reading
}

fn examine_until_repeat(records: [u8], damage: Damage) -> Examination<u8> {
  examine(spanned(records), read_until_repeat, damage) else panic("the bytes changed")
}

test "a record that's zeroed with no warning is silent corruption, though the reader stops early" {
  found = examine_until_repeat([5, 0, 7], :zero_block(span(0, 1)))
  expect found.trial.outcome == :silent_corruption and found.trial.extra_loss == 1
  expect found.alignment.fates == [:altered(0), :intact(1), :lost]

  map = survey(spanned([5, 0, 7]), read_until_repeat, Plan { kinds: [:zero_block], block_size: 1 })
  expect map.excluded == [:zero_block(span(1, 2))]
  expect map.trials.size == 2 and map.trials[0] == found.trial
  expect map.trials[1].damage == :zero_block(span(2, 3))
  expect map.trials[1].outcome == :flagged_corruption
}

test "of two equal records, the one that isn't in its own place is the wrong one" {
  first = examine_until_repeat([2, 3, 9, 20], :flip_bit(0, 0))
  expect first.reading.records == [3, 3]
  expect first.trial.outcome == :silent_corruption and first.trial.extra_loss == 2
  expect first.alignment.fates == [:altered(0), :intact(1), :lost, :lost]

  second = examine_until_repeat([2, 3, 9, 20], :flip_bit(1, 0))
  expect second.reading.records == [2, 2] and second.trial.outcome == :flagged_corruption
}

fn read_lines(bytes: [u8]) -> Reading<Text> {
  Reading.of(bytes.utf8_lossy().lines().map(line => copy line))
}

test "a changed record that equals a lost one passes for it, as README.md warns" {
  sample = Sample<Text> { encoding: "12\n1\n".bytes, records: ["12", "1"] }
  found = examine(sample, read_lines, :cut_tail(1)) else panic("the bytes changed")
  expect found.trial.outcome == :silent_loss and found.alignment.fates == [:lost, :intact(0)]
}

// Each id is followed by its complement, and gets a warning if that's wrong.
fn read_ids(bytes: [u8], sorts: Bool) -> Reading<u8> {
  var ids = bytes.chunks(2).map(pair => (pair[0], pair[1] == ~pair[0])), reading = Reading<u8>()
  if sorts { ids.sort() }
  for (id, is_sound) in ids {
    if is_sound { reading.add(id) } else { reading.add_suspect(id, "bad id") }
  }

  reading
}

test "sorting the records can bring a false charge, as README.md warns" {
  sample = Sample<u8> { encoding: [4, 251, 7, 248, 6, 249, 5, 250], records: [4, 7, 6, 5] }
  map = survey(sample, bytes => read_ids(bytes, false), flips)
  expect map.trials.size == 64 and map.count(:silent_corruption) == 0

  sorted = Sample { ..sample, records: [4, 5, 6, 7] }
  found =
    examine(sorted, bytes => read_ids(bytes, true), :flip_bit(2, 0)) else panic("the bytes changed")
  expect found.reading.records == [4, 5, 6, 6]
  expect found.reading.is_suspect(2) and not found.reading.is_suspect(3)
  expect found.trial.outcome == :silent_corruption
}

// With so few values, equal records are common.
type Record = u8 where it <= 2
type Records = List<Record> where it.size <= 5

// A record that came back, and whether the reader warned about it.
data Returned { record: Record, is_suspect: Bool }
type Returns = List<Returned> where it.size <= 4

fn reading_of(returned: [Returned]) -> Reading<Record> {
  var reading = Reading<Record>()
  for one in returned {
    if one.is_suspect { reading.add_suspect(one.record, "bad") } else { reading.add(one.record) }
  }

  reading
}

fn outcome_of(originals: [Record], returned: [Returned]) -> Outcome {
  examine_scripted(of_records(originals), reading_of(returned)).trial.outcome
}

test "a survey judges a reading just as an examination does" (
  originals: Records,
  returned: List<Returned>,
) {
  sample = of_records(originals)
  map = survey_scripted(sample, reading_of(returned), Plan { kinds: [:cut_tail] })
  expect map.trials == [examine_scripted(sample, reading_of(returned)).trial]
}

test "one changed record is silent corruption unless it has a warning of its own" (
  before: Returns,
  original: Record,
  changed: Returned,
  after: Returns,
) {
  if changed.record == original { return }
  originals = before.map(one => one.record) + [original] + after.map(one => one.record)
  expect outcome_of(originals, before + [changed] + after)
    == if changed.is_suspect { :flagged_corruption } else { :silent_corruption }
}

test "nor is it excused by a warning about another, wherever the reader stops" (
  before: Returns,
  original: Record,
  changed: Record,
  after: Returns,
  unread: Records,
) {
  originals = before.map(one => one.record) + [original] + after.map(one => one.record) + unread
  returned = before + [Returned { record: changed, is_suspect: false }] + after
  expect (outcome_of(originals, returned) is :silent_corruption)
    == not can_be_picked(returned.map(one => one.record), originals)
}

fn marked(records: [Record], is_suspect: Bool) -> List<Returned> {
  records.map(record => Returned { record, is_suspect })
}

test "a reader that warns about all that it makes of a damaged stretch is never silent" (
  before: Records,
  damaged: Records,
  garbage: Records,
  after: Records,
) {
  returned = marked(before, false) + marked(garbage, true) + marked(after, false)
  expect outcome_of(before + damaged + after, returned) != :silent_corruption
}

// Past 500 changes, a diff may not be the shortest. Some true records have warnings here too.
test "nor is it if the stretch is long, and only records with warnings get the blame" (seed: Int) {
  var rng = random.new(seed)
  values = 2 + rng.below(255)
  originals = List.filled_by(3000, _ => rng.below(values))
  start = rng.below(2000)
  end = start + 500 + rng.below(500)
  garbage = List.filled_by(end - start - 20 + rng.below(41), _ => rng.below(values))

  var reading = Reading<Int>()
  for at, record in originals[..start] + garbage + originals[end..] {
    if start <= at < start + garbage.size or rng.below(100) == 0 {
      reading.add_suspect(record, "bad")
    } else {
      reading.add(record)
    }
  }

  found = examine_scripted(of_records(originals), reading)
  expect found.trial.outcome == :flagged_corruption
  altered = found.alignment.fates.filter_map(fate => if fate is :altered(at) { at } else { none })
  expect (altered + found.alignment.invented + found.alignment.moved).all(
    at => reading.is_suspect(at)
  )
}

// Every list of `size` records.
fn all_lists(size: Size) -> List<List<Record>> {
  List.filled_by(
    3.pow(size),
    digits => List.filled_by(size, at => Record(u8(digits / 3.pow(at) % 3))),
  )
}

test "a reader that warns wherever a record differs from the original is never silent" {
  size = each(3..=5)
  for originals in all_lists(4) {
    for records in all_lists(size) {
      returned = List.filled_by(size, at => Returned {
        record: records[at],
        is_suspect: originals.get(at) != records[at],
      })

      expect outcome_of(originals, returned) != :silent_corruption
    }
  }
}
