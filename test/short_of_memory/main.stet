// A reader isn't to blame for memory that other work holds. short_of_memory.sh runs this with a
// limit of 256 MiB.

import damagemap { Plan, Reading, Sample, survey }

const sample = Sample<u8> { encoding: [1, 2], records: [1, 2] }
const cuts = Plan { kinds: [:cut_tail] }

// Needs 80 MiB if there are `hungry_size` bytes.
fn read_hungrily(bytes: [u8], hungry_size: Size) -> Reading<u8> {
  if bytes.size != hungry_size { return Reading.of(copy bytes) }
  var scratch = List.filled(80 << 20, u8(1))
  for at, byte in bytes { scratch[at] = byte }
  Reading.of(copy scratch[..bytes.size])
}

fn main() {
  other_work = List.filled(200 << 20, u8(1))
  crashes = survey(sample, bytes => read_hungrily(bytes, 1), cuts).count(:crashed) catch _ { 0 }
  if crashes > 0 { panic("the reader was blamed") }
  if other_work.has(0) { panic("the other work is kept until now") }
}
