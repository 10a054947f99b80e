# Notes

## Open questions
- **What if damage changes a record to equal one that's lost?** The spec says that an unwarned change
  is *always* silent corruption, but we compare by value and can't see this one. Cut the lines `12` and
  `1` after one byte, and it's called a loss. Likewise, a flip that changed all of 4,000 one-byte records
  showed a loss of 2,529. And if two equal records come back, just one with a warning, we trust that
  warning unless the other stands at an altered original's own index, though `examine`'s alignment may
  blame the other. To close this, a reader would have to say which bytes each record came from.
- **Does any error count as a warning about a wrong record?** We say no: the reader has to warn about
  that record, or about all of them. A reader that returns garbage and then reports a torn tail has
  still given its caller garbage to trust. This is the stricter reading of the spec.
- **Which records are "extra"?** We say those whose own bytes weren't in the damaged range. The
  spec's inputs don't say where each record lies, so a caller may add that. If they don't, every
  record harmed after the first counts as extra.
- **Are repeated and reordered records wrong data?** We say yes, since replaying a log entry twice or
  out of turn does harm. Where order doesn't matter, the caller sorts the records on both sides.

## Rules that must always hold
1. A changed or invented record that comes back without a warning is always called silent corruption,
   as far as values can show it (see the first question).
2. In each trial, every original record is counted once: as intact, altered or lost.
3. Damage that leaves the bytes unchanged is never counted as a trial.
4. A range that no trial tested stays marked untested.
5. The map and the worst losses never make a format look safer than one of its trials showed.
6. A reader that returns only true records, in order, is never accused of corruption.
7. Unless the caller passes limits, no damage can make the reader compute forever or use up the
   machine's memory, as far as the runtime's limits reach (README.md says where they don't).
8. The limits that a caller passes are the only ones that the package puts on the reader.
9. A reader that stays within its limits gets the same map as it would with none.

## Other rules
- A trial has one act of damage, made on a fresh copy of the encoding.
- A cut is shown at the first byte that it removes, and tests no other byte.
- Damage to a block tests the whole block, even a byte in it that keeps its value. A swap tests both blocks.
- The last block may be short. It's swapped only with the block before it.
- A record that comes back unchanged but out of order is counted as intact, and also as moved.
- A wrong record in a missing original's place makes that original altered. Any other is invented.
  If several originals are missing there, the first ones are taken to be altered.
- If a record is changed in its own place to equal another, a warning about that other doesn't cover it.
- Of equal records, the lost ones are taken to be those that the damage hit. If only true records come
  back, in order, that's done just as far as their order allows.
- Of trials with equal losses, the first is the worst.
- A survey or an examination that's canceled fails with `:interrupted`, whether its reader then returns,
  fails or panics. There's no partial map.
- A reader that calls `runtime.abort_task` with `:transient` interrupts the survey too. That's no crash.
- If the process's memory limit stops a reader while other work holds three fifths of it, the survey or
  examination fails with `:short_of_memory`. That's no crash either. Any other stop for memory is one.
