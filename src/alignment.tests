import random
import ../tests/helpers { marks }

fn aligned<R: Key + Copy + Owned>(originals: [R], returned: [R]) -> Alignment {
  align(originals, Reading.of(copy returned))
}

// Each letter is a record.
fn fates(originals: Str, returned: Str) -> Text {
  marks(aligned(originals.bytes, returned.bytes).fates)
}

expect fates("", "") == ""
expect fates("abc", "") == "---"
expect fates("abcd", "acd") == "=-=="
expect fates("abcd", "aXcd") == "=~=="
expect fates("abcde", "aXe") == "=~--="
expect fates("abcde", "bcXe") == "-==~="
expect fates("abc", "aac") == "=~="
expect fates("abc", "bb") == "~=-"
expect fates("102", "000") == "~=~"
expect fates("abc", "bcX") == "-=="

test "second copies and new records are invented" {
  expect aligned("ab".bytes, "abbX".bytes)
    == Alignment { fates: [:intact(0), :intact(1)], invented: [2, 3], moved: [] }
  expect aligned("".bytes, "X".bytes).invented == [0]
}

test "a record that's out of order is intact and moved" {
  expect aligned("abcd".bytes, "bcaX".bytes) == Alignment {
    fates: [:intact(2), :intact(0), :intact(1), :altered(3)],
    invented: [],
    moved: [2],
  }
}

test "moved records are listed in the order of their originals" {
  expect aligned("abcde".bytes, "cdeba".bytes).moved == [4, 3]
}

test "a large, scattered loss among look-alikes is only a loss" {
  originals = List.filled_by(6000, index => index * index / 7 % 3)
  returned = List.filled_by(3000, index => originals[index * 2])
  expect aligned(originals, returned).counts()
    == Counts { intact: 3000, altered: 0, lost: 3000, invented: 0, moved: 0 }
}

test "a diff that's too long to be the shortest still finds every record that came back" {
  originals =
    List.filled_by(6000, index => if index % 5 == 0 { index } else { index * index / 7 % 3 })
  returned = List.filled_by(3000, index => if index % 3 == 0 { -1 } else { originals[index * 2] })
  expect aligned(originals, returned).counts().intact == 2000
}

test "however much is inserted among look-alikes, and wherever, none is moved" (seed: Int) {
  var rng = random.new(seed)
  values = 2 + rng.below(6)
  originals = List.filled_by(rng.below(2000), _ => rng.below(values))
  var returned = copy originals
  for _ in 0..rng.below(5) {
    at = rng.below(returned.size + 1)
    returned =
      returned[..at] + List.filled_by(rng.below(1000), _ => rng.below(values)) + returned[at..]
  }

  invented = returned.size - originals.size
  expect aligned(originals, returned).counts()
    == Counts { intact: originals.size, altered: 0, lost: 0, invented, moved: 0 }
}

// With so few values, equal records are common.
type Record = u8 where it <= 3

test "every record on either side is accounted for once" (
  originals: List<Record>,
  returned: List<Record>,
) {
  alignment = aligned(originals, returned)
  expect alignment.fates.size == originals.size

  var accounted = copy alignment.invented, in_place = List<Size>()
  for at, fate in alignment.fates {
    match fate {
      :intact(index) => {
        expect returned[index] == originals[at]
        accounted.push(index)
        if not alignment.moved.has(index) { in_place.push(index) }
      }
      :altered(index) => {
        expect returned[index] != originals[at]
        accounted.push(index)
      }
      :lost => {}
    }
  }

  expect accounted.size == returned.size
    and every index in 0..returned.size { accounted.has(index) }
  expect in_place.is_sorted()
}

test "as many records are intact as came back unchanged" (
  originals: List<Record>,
  returned: List<Record>,
) {
  unchanged = Set.of(originals).keys().sum(value => {
    min(originals.count(record => record == value), returned.count(record => record == value))
  })

  expect aligned(originals, returned).counts().intact == unchanged
}
