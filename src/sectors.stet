// Turns trials into a map of outcomes by sector.

import ./plan { Positive }
import ./regions { Region, Worst, worse, worst_by_byte }
import ./span { Span }
import ./trial { Trial }

// Divides `size` bytes into regions, in order, where each tested byte shows the worst of its
// sector.
pub fn find_sector_regions(trials: [Trial], size: Size, sector_size: Positive) -> List<Region> {
  by_byte = worst_by_byte(trials, size)
  by_sector = worst_by_sector(by_byte, sector_size)

  // An untested byte doesn't take its sector's outcome, since it could do worse than those tested.
  merge_equal(List.filled_by(size, offset => {
    if by_byte[offset] is none { none } else { by_sector[offset / sector_size] }
  }))
}

fn worst_by_sector(by_byte: [Worst?], sector_size: Positive) -> List<Worst?> {
  var by_sector = List<Worst?>.filled(by_byte.size.ceil_div(sector_size), none)
  for offset, worst in by_byte {
    sector = offset / sector_size
    if worst is some(found) { by_sector[sector] = worse(by_sector[sector], found) }
  }

  by_sector
}

// Joins neighbors only if both their outcome and their loss are the same.
fn merge_equal(by_byte: [Worst?]) -> List<Region> {
  var regions = List<Region>(), start = 0
  while start < by_byte.size {
    decreases by_byte.size - start

    var end = start + 1
    while end < by_byte.size and by_byte[end] == by_byte[start] { end += 1 }
    regions.push(Region { span: Span { start, end }, worst: by_byte[start] })
    start = end
  }

  regions
}
