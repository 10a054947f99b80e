// Surveys two checksummed pages of deltas, where damage changes up to 1,020 look-alike records at
// once. The reader warns about all of them, so the format is sound.

import crc
import damagemap { Damage, Fate, Reading, Sample, Span, examine, survey }

const deltas_in_page = 1020

fn write_pages() -> Sample<u8> {
  var encoding = List<u8>(), records = List<u8>()
  for deltas in List.filled_by(2040, at => u8(1 + at * at % 1009 % 3)).chunks(deltas_in_page) {
    encoding.extend(deltas)
    encoding.put_le32(crc.crc32(0, deltas))

    var total = u8(0)
    for delta in deltas {
      total = total +% delta
      records.push(total)
    }
  }

  Sample { encoding, records }
}

fn read_pages(bytes: [u8]) -> Reading<u8> {
  var reading = Reading<u8>()
  for page in bytes.chunks(deltas_in_page + 4) {
    checksum = page.le32(deltas_in_page) else {
      reading.add_error("short page")
      break
    }

    deltas = page[..deltas_in_page]
    is_sound = checksum == crc.crc32(0, deltas)
    var total = u8(0)
    for delta in deltas {
      if delta == 0 { continue }
      total = total +% delta
      if is_sound { reading.add(total) } else { reading.add_suspect(total, "bad page") }
    }
  }

  reading
}

fn zero_from(start: Size) -> Damage { :zero_block(Span { start, end: start + 16 }) }

fn main() {
  sample = write_pages()
  found = examine(sample, read_pages, zero_from(512)) else panic("the bytes changed")
  if found.trial.outcome is not :flagged_corruption or found.trial.counts.loss() != 146 {
    panic("zeroes in the first page are flagged corruption")
  }

  if found.alignment.fates[1020..] != List.filled_by(1020, at => Fate.intact(1004 + at)) {
    panic("the second page's records stand for themselves")
  }

  map = survey(sample, read_pages)
  if map.count(:silent_corruption) != 0 { panic("no damage is silent") }

  zeroes = map.trials_of(:zero_block)
  extra_losses = zeroes.filter(trial => trial.outcome is :extra_loss).map(trial => trial.damage)
  if zeroes.size != 128
      or zeroes.count(trial => trial.outcome is :flagged_corruption) != 126
      or extra_losses != [zero_from(1008), zero_from(2032)] {
    panic("zeroes are flagged corruption, except at the end of a page")
  }
}
