// Surveys a reader that panics on an empty encoding, and that counts in a shared value. With an
// argument, it panics inside the edit. test/shared_panic.sh runs it both ways.

import damagemap { Plan, Reading, Sample, survey }

type Tally { total: Int = 0 }

fn Tally.add(edit self, byte: u8) { @total += byte }

fn Tally.add_first(edit self, bytes: [u8]) { @total += bytes[0] }

shared port Totals = Tally { add, add_first }

fn read_counting(bytes: [u8], decodes_in_edit: Bool) -> Reading<u8> {
  if decodes_in_edit { Totals.add_first(bytes) } else { Totals.add(bytes[0]) }
  Reading.of(copy bytes)
}

fn main() {
  decodes_in_edit = not Env.args().is_empty()
  sample = Sample<u8> { encoding: [1, 2], records: [1, 2] }
  with Totals = Tally {} {
    map = survey(sample, bytes => read_counting(bytes, decodes_in_edit), Plan {
      kinds: [:cut_tail],
    })

    Console.print("{map.count(:crashed)} crashed")
  }
}
