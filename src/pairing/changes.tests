import random

fn numbers(size: Size) -> List<Int> { List.filled_by(size, at => at) }

fn repeated(records: [Int], start: Size, size: Size) -> List<Int> {
  records[..start + size] + records[start..]
}

fn swapped(records: [Int], start: Size, size: Size) -> List<Int> {
  middle = start + size
  end = middle + size
  records[..start] + records[middle..end] + records[start..middle] + records[end..]
}

test "only the records near a repeat or a swap are diffed" {
  records = numbers(5000)
  expect ends_to_skip(records, repeated(records, 2000, 1)) == Ends { front: 1001, back: 1999 }
  expect ends_to_skip(records, swapped(records, 2000, 1)) == Ends { front: 1000, back: 1998 }
}

test "the whole list is diffed if a record is missing, or many are rearranged" {
  records = numbers(1000)
  expect ends_to_skip(records, records[..500] + records[501..]) is none
  expect ends_to_skip(records, records[..500] + [501, 501] + records[501..]) is none
  expect ends_to_skip(records, swapped(records, 500, 129)) is none
}

fn pairs_of_whole_diff(originals: [Int], returned: [Int]) -> List<Pair> {
  diff.items(originals, returned).filter_map(change => {
    :same(before, after) = change else return none
    Pair { original: before, returned: after }
  })
}

test "records that all differ have the pairs that a diff of the whole list finds" {
  records = numbers(3000)
  start = each(0, 1, 1001, 1500, 2744)
  size = each(1, 2, 40, 128)
  for returned in [repeated(records, start, size), swapped(records, start, size)] {
    expect pair_by_diff(records, returned) == pairs_of_whole_diff(records, returned)
  }
}

test "among look-alikes, as many are paired as by a diff of the whole list" (seed: Int) {
  var rng = random.new(seed)
  values = 2 + rng.below(6)
  records = List.filled_by(3000, _ => rng.below(values))
  size = 1 + rng.below(128)
  start = rng.below(3001 - 2 * size)
  for returned in [repeated(records, start, size), swapped(records, start, size)] {
    expect pair_by_diff(records, returned).size == pairs_of_whole_diff(records, returned).size
  }
}

expect outer_copies([7, 7, 8], [7, 9, 7, 7, 8], from_back: false) == [0, 2, 4]
expect outer_copies([7, 7, 8], [7, 9, 7, 7, 8], from_back: true) == [4, 3, 2]
