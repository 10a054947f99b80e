// Tiny formats whose records are bytes, and whose maps can be worked out by hand, and a
// scripted reader for a test that needs one exact reading.

import damagemap { Damage, DamageMap, Examination, Plan, Reading, Sample, examine, survey }
import ./helpers { span }

// Each record is stored as it is.
pub fn raw(records: [u8]) -> Sample<u8> { Sample { encoding: records, records } }

// The same, where each record's span is its own byte.
pub fn spanned(records: [u8]) -> Sample<u8> {
  Sample { ..raw(records), spans: List.filled_by(records.size, at => span(at, at + 1)) }
}

pub fn read_raw(bytes: [u8]) -> Reading<u8> { Reading.of(copy bytes) }

// Each record is followed by its complement.
pub fn checked(records: [u8]) -> Sample<u8> {
  Sample {
    encoding: records.flat_map(record => [record, ~record]),
    records,
    spans: List.filled_by(records.size, index => span(2 * index, 2 * index + 2)),
  }
}

pub fn read_skipping(bytes: [u8]) -> Reading<u8> { read_checked(bytes, false) }

pub fn read_until_error(bytes: [u8]) -> Reading<u8> { read_checked(bytes, true) }

fn read_checked(bytes: [u8], stops_at_error: Bool) -> Reading<u8> {
  var reading = Reading<u8>()
  for pair in bytes.chunks(2) {
    if pair is [record, complement] and complement == ~record {
      reading.add(record)
    } else {
      reading.add_error("bad record")
      if stops_at_error { break }
    }
  }

  reading
}

// The scripted reader reads the sample's encoding properly, and gives `damaged` for any other
// bytes.
fn read_scripted<R: Copy + Owned>(
  bytes: [u8],
  sample: Sample<R>,
  damaged: Reading<R>,
) -> Reading<R> {
  if bytes == sample.encoding { Reading.of(sample.records) } else { damaged }
}

pub fn survey_scripted<R: Key + Copy + Owned>(
  sample: Sample<R>,
  damaged: Reading<R>,
  plan: Plan,
) -> DamageMap {
  survey(sample, bytes => read_scripted(bytes, sample, damaged), plan)
}

pub fn examine_scripted<R: Key + Copy + Owned>(
  sample: Sample<R>,
  damaged: Reading<R>,
  damage: Damage = :cut_tail(0),
) -> Examination<R> {
  examine(sample, bytes => read_scripted(bytes, sample, damaged), damage)
    else panic("the bytes changed")
}

// A sample for the scripted reader, where the bytes don't matter.
pub fn of_records<R: Copy + Owned>(records: [R]) -> Sample<R> { Sample { encoding: [1], records } }
