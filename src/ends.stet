// The records that a reading has in common with the originals, before and after the damage.

// How many records there are at each end.
pub data Ends { front: Size, back: Size }

// If the two ends would overlap, the front gets the records that they share.
pub fn find_equal_ends<R: Equal>(originals: [R], returned: [R]) -> Ends {
  claim result.are_equal_in(originals, returned)
  claim every other: Ends {
    if other.are_equal_in(originals, returned) {
      other.front <= result.front
        and (other.back <= result.back
          or result.front + result.back == min(originals.size, returned.size))
    }
  }

  shorter = min(originals.size, returned.size)
  var front = 0, back = 0
  while front < shorter and originals[front] == returned[front] { front += 1 }
  while front + back < shorter
      and originals[originals.size - 1 - back] == returned[returned.size - 1 - back] {
    back += 1
  }

  Ends { front, back }
}

// The records between the ends.
pub fn Ends.middle_of<R>(self, records: [R]) -> [R] {
  require @front + @back <= records.size

  records[@front..records.size - @back]
}

pub spec fn Ends.are_equal_in<R: Exact + Equal>(self, originals: [R], returned: [R]) -> Bool {
  @front + @back <= min(originals.size, returned.size)
    and every at in 0..@front { returned[at] == originals[at] }
    and every at in returned.size - @back..returned.size {
      returned[at] == originals[at + originals.size - returned.size]
    }
}
