// What the claims mean by "true records, in order", and how such records are found.

// Whether `part` is `whole`, perhaps with some items left out. This tries every way to leave them
// out, where the code takes the first match.
pub spec fn is_subsequence<R: Exact + Equal>(part: [R], whole: [R]) -> Bool {
  claim if result {
    part.size <= whole.size and every item in part { whole.has(item) }
  }

  if part.size == 0 { return true }
  if whole.size == 0 { return false }
  (part[0] == whole[0] and is_subsequence(part[1..], whole[1..]))
    or is_subsequence(part, whole[1..])
}

// Returns the earliest place in `whole` for each item of `part`, or none if they aren't all there
// in order.
pub fn find_places<R: Equal>(part: [R], whole: [R]) -> List<Size>? {
  claim (result is not none) == is_subsequence(part, whole)
  claim if result is some(places) {
    places.size == part.size and every at, place in places {
      place < whole.size
        and whole[place] == part[at]
        and every earlier in 0..at { places[earlier] < place }
    }
  }

  if part.size > whole.size { return none }

  var places = List<Size>()
  places.reserve(part.size)
  for index, item in whole {
    invariant is_subsequence(part, whole) == is_subsequence(part[places.size..], whole[index..])

    if places.size == part.size { break }
    if part[places.size] == item {
      proof match_front(part[places.size..], whole[index..])
      places.push(index)
    } else if whole.size - index <= part.size - places.size {
      return none
    }
  }

  if places.size == part.size { places } else { none }
}

// Taking a match at the front never spoils the rest.
proof fn match_front<R: Exact + Equal>(part: [R], whole: [R]) {
  require part.size > 0, whole.size > 0, part[0] == whole[0]
  claim is_subsequence(part, whole) == is_subsequence(part[1..], whole[1..])

  drop_first(part, whole[1..])
}

// So it's enough to look after the first match.
pub proof fn match_first<R: Exact + Equal>(part: [R], whole: [R], at: Int) {
  require part.size > 0, 0 <= at < whole.size, whole[at] == part[0]
  require every before in 0..at { whole[before] != part[0] }
  claim is_subsequence(part, whole) == is_subsequence(part[1..], whole[at + 1..])

  if at == 0 { match_front(part, whole) } else { match_first(part, whole[1..], at - 1) }
}

proof fn drop_first<R: Exact + Equal>(part: [R], whole: [R]) {
  require part.size > 0
  claim if is_subsequence(part, whole) { is_subsequence(part[1..], whole) }

  if whole.size > 0 { drop_first(part, whole[1..]) }
}

// Taking as many items off each end of both lists never spoils the rest.
pub proof fn trim_ends<R: Exact + Equal>(part: [R], whole: [R], front: Size, back: Size) {
  require front + back <= min(part.size, whole.size)
  claim if is_subsequence(part, whole) {
    is_subsequence(part[front..part.size - back], whole[front..whole.size - back])
  }

  decreases whole.size

  if front > 0 {
    trim_ends(part[1..], whole[1..], front - 1, back)
  } else if back < part.size <= whole.size {
    trim_ends(part[1..], whole[1..], 0, back)
    if whole.size > part.size { trim_ends(part, whole[1..], 0, back) }
  }
}

// A list with one stretch left out, which would start at `gap`.
pub proof fn one_gap<R: Exact + Equal>(part: [R], whole: [R], gap: Int) {
  claim if part.size <= whole.size and every at, item in part {
    item == whole[if at < gap { at } else { at + whole.size - part.size }]
  } {
    is_subsequence(part, whole)
  }

  decreases whole.size

  if 0 < part.size <= whole.size {
    one_gap(part[1..], whole[1..], gap - 1)
    one_gap(part, whole[1..], gap)
  }
}

// Only the whole list has nothing left out.
pub proof fn nothing_left_out<R: Exact + Equal>(part: [R], whole: [R]) {
  claim (part == whole) == (is_subsequence(part, whole) and part.size == whole.size)

  if part.size > 0 and whole.size > 0 { nothing_left_out(part[1..], whole[1..]) }
}
