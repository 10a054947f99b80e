// The indexes of an original and of a returned record.
pub data Pair { original: Size, returned: Size }

// The pairs are of equal records, and are in order on both sides.
pub spec fn are_anchors<R: Equal>(pairs: [Pair], originals: [R], returned: [R]) -> Bool {
  every at, pair in pairs {
    pair.original < originals.size
      and pair.returned < returned.size
      and originals[pair.original] == returned[pair.returned]
      and every earlier in 0..at {
        pairs[earlier].original < pair.original and pairs[earlier].returned < pair.returned
      }
  }
}
