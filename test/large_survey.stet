// Surveys 40,000 records in about 1 MiB, with a checksum on each and no sequence numbers.

import crc
import damagemap { DamageMap, Kind, Plan, Reading, Region, Sample, Span, Worst, survey }

const frame_size = 26

fn write_log() -> Sample<Text> {
  var encoding = List<u8>(), records = List<Text>(), spans = List<Span>()
  for number in 0..40_000 {
    record = "payment no. {number.zero_pad(10)}"
    spans.push(Span { start: encoding.size, end: encoding.size + frame_size })
    encoding.extend(record)
    encoding.put_be32(crc.crc32(0, record))
    records.push(record)
  }

  Sample { encoding, records, spans }
}

fn read_log(bytes: [u8]) -> Reading<Text> {
  var reading = Reading<Text>()
  for frame in bytes.chunks(frame_size) {
    payload = frame.first_items(frame_size - 4)
    if frame.be32(payload.size) != crc.crc32(0, payload) { return Reading.refused("bad frame") }
    reading.add(payload.utf8_lossy())
  }

  reading
}

fn main() {
  map = survey(write_log(), read_log, Plan { block_size: 4096, stride: 4096 })

  // There are 254 blocks, and the stride takes every 158th frame, which also makes 254.
  if map.trials_of(:repeat_block).size != 508 { panic("blocks and frames are both repeated") }
  for kind in [Kind.repeat_block, Kind.swap_blocks] {
    silent = map.trials_of(kind).filter(trial => trial.outcome is :silent_corruption)
    if silent.size != 254 {
      panic("just the damage to whole frames gets past the checksums")
    }

    for trial in silent {
      if trial.counts.loss() != 0 or trial.counts.invented + trial.counts.moved != 1 {
        panic("one record is replayed or moved, and none is lost")
      }
    }
  }

  check_sectors(map)
}

fn check_sectors(map: DamageMap) {
  // Each block has a replayed frame. Each is also zeroed, and the reader then refuses every record.
  worst = Worst { outcome: :silent_corruption, loss: 40_000 }
  if map.sector_regions(4096) != [Region { span: Span { start: 0, end: map.size }, worst }] {
    panic("every sector shows the worst of its trials")
  }

  for sector_size in [1, 512, 4096, map.size] {
    flips = map.sector_regions_of(:flip_bit, sector_size)
    if flips.filter(region => region.worst is not none).sum(region => region.span.size()) != 254 {
      panic("only the flipped bytes are shown as tested")
    }

    if map.sector_report(sector_size).count("..") < flips.size { panic("the regions are printed") }
  }
}
