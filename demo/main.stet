// Compares two designs for a log. Both put a checksum on every entry, but the first can still
// replay a payment twice.

import crc
import damagemap { Reading, Sample, Span, examine, survey }

const entries: List<Text> = ["open ann", "pay 125", "open bob", "pay 40", "refund 15", "close ann"]

// A frame is a length byte, a payload, and a CRC-32 of both.
const frame_overhead = 5

fn frame(payload: [u8]) -> List<u8> {
  var bytes = concat([[u8(payload.size)], payload])
  bytes.put_be32(crc.crc32(0, bytes))
  bytes
}

// Returns the payload of the frame that `bytes` start with, if it's whole and its checksum is
// right.
fn first_payload(bytes: [u8]) -> [u8]? {
  end = 1 + Int(try bytes.first())
  checksum = try bytes.be32(end)
  if checksum == crc.crc32(0, bytes[..end]) { bytes[1..end] } else { none }
}

// Writes a frame for each entry, and notes where it lies.
fn write_log(payload_of: fn(Size, Str) -> List<u8>) -> Sample<Text> {
  var encoding = List<u8>(), spans = List<Span>()
  for index, entry in entries {
    start = encoding.size
    encoding.extend(frame(payload_of(index, entry)))
    spans.push(Span { start, end: encoding.size })
  }

  Sample { encoding, records: entries, spans }
}

// The first design. A payload is an entry, and reading stops at the first bad frame.
fn read_plain(bytes: [u8]) -> Reading<Text> {
  var reading = Reading<Text>(), at = 0
  while first_payload(bytes[at..]) is some(payload) {
    reading.add(payload.utf8_lossy())
    at += payload.size + frame_overhead
  }

  if at < bytes.size { reading.add_error("bad frame at byte {at}") }
  reading
}

// The second design. A payload starts with the entry's number, and the reader skips bad bytes.
fn read_numbered(bytes: [u8]) -> Reading<Text> {
  var reading = Reading<Text>(), at = 0, expected = 0
  while at < bytes.size {
    if first_payload(bytes[at..]) is some(payload) and payload is [number, ..] {
      if number != expected {
        reading.add_error("expected entry {expected}, but found {number}")
      }

      if number >= expected {
        reading.add(payload[1..].utf8_lossy())
        expected = Int(number) + 1
      }

      at += payload.size + frame_overhead
    } else {
      reading.add_error("skipped byte {at}")
      at += 1
    }
  }

  reading
}

fn main() {
  plain = write_log((_, entry) => copy entry.bytes)
  map = survey(plain, read_plain)
  Console.print("Plain log: {map}")

  if map.worst_outcome(:repeat_block) is some(trial) and trial.outcome is :silent_corruption {
    found = examine(plain, read_plain, trial.damage) else panic("a trial changes the bytes")
    Console.print(
      "After \"{trial.damage}\", it silently gives: {found.reading.records.join(", ")}\n"
    )
  }

  numbered = write_log((index, entry) => concat([[u8(index)], entry]))
  Console.print("Numbered log: {survey(numbered, read_numbered).summary()}")
}
