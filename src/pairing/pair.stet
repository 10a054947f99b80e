import ../ends { Ends }

// The indexes of an original and of a returned record.
pub data Pair { original: Size, returned: Size }

// Adds the pairs at the ends to the ones that were found for the records between them.
pub fn with_ends<R: Equal>(
  middle: [Pair],
  ends: Ends,
  originals: [R],
  returned: [R],
) -> List<Pair> {
  proved require ends.are_equal_in(originals, returned)
  proved require are_anchors(middle, ends.middle_of(originals), ends.middle_of(returned))
  claim are_anchors(result, originals, returned)
  claim result.size == ends.front + middle.size + ends.back
  claim every index in 0..returned.size {
    ends.front <= index < returned.size - ends.back or any pair in result { pair.returned == index }
  }

  size = ends.front + middle.size + ends.back
  List.filled_by(size, at => {
    if at < ends.front {
      Pair { original: at, returned: at }
    } else if at < ends.front + middle.size {
      pair = middle[at - ends.front]
      Pair { original: ends.front + pair.original, returned: ends.front + pair.returned }
    } else {
      Pair { original: originals.size - size + at, returned: returned.size - size + at }
    }
  })
}

// The pairs are of equal records, and are in order on both sides.
pub spec fn are_anchors<R: Equal>(pairs: [Pair], originals: [R], returned: [R]) -> Bool {
  every at, pair in pairs {
    pair.original < originals.size
      and pair.returned < returned.size
      and originals[pair.original] == returned[pair.returned]
      and every earlier in 0..at {
        pairs[earlier].original < pair.original and pairs[earlier].returned < pair.returned
      }
  }
}
