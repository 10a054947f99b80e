# Notes

## Open questions
None.

## Rules that must always hold
1. A changed or invented record that comes back without a warning is always called silent corruption,
   as far as values can show it (see the first of the other rules).
2. In each trial, every original record is counted once: as intact, altered or lost.
3. Damage that leaves the bytes unchanged is never counted as a trial.
4. A range that no trial tested stays marked untested, even inside a sector whose other bytes were tested.
5. The map and the worst losses never make a format look safer than one of its trials showed.
6. A reader that returns only true records, in order, is never accused of corruption.
7. Unless the caller passes limits, no damage can make the reader compute forever or use up the
   machine's memory, as far as the runtime's limits reach (README.md says where they don't).
8. The limits that a caller passes are the only ones that the package puts on the reader.
9. A reader that stays within its limits gets the same map as it would with none.
10. Adding a block size or raising the longest run never takes a trial away or changes one.
11. Damage that's made from frames never splits a record's span.
12. With a longest run of 0 and one block size, a survey has just the flips, the cuts and that size's
    blocks, as it did before there were frames.
13. Damage of the same kind to the same ranges is tried or excluded once, however many ways lead to it.
14. By sector, no byte shows a better outcome or a smaller loss than a trial that tested it.
15. By sector, each byte is in exactly one region.
16. One record that's changed in its own place isn't excused by a warning about another, wherever the
    reader stops. Rule 6 comes first.
17. If all of the originals come back in order, none is counted as moved.
18. A reader that warns about all that it makes of one damaged stretch is never accused of silent corruption.

## Other rules
- Readers don't have to say which bytes a record came from. Records are compared by value, so one that's
  changed to equal a lost one passes for it. README.md says which of two equal records gets the blame.
- A warning has to be about that record, or about all of them. No other error excuses a wrong record.
- Extra losses go by spans: a loss is extra if the damage didn't hit that record's bytes. Without spans,
  every loss after the first is extra.
- Repeated and reordered records are wrong data. Where order doesn't matter, the caller sorts the records
  on both sides, though that can bring a false charge (see README.md).
- A trial has one act of damage, made on a fresh copy of the encoding.
- A cut is shown at the first byte that it removes, and tests no other byte.
- Damage to a block or a run tests all of it, even a byte that keeps its value or lies between two of the
  run's frames. A swap tests and hits both blocks, but not the bytes between them, even if it shifts those.
- The last block of each size may be short. It's swapped only with the block before it.
- Spans are joined into frames before the plan's range is applied, so a span inside the range isn't used
  if its frame reaches outside.
- A run is swapped with the one that comes next, even if the stride skips that one.
- The blocks of a swap that's examined can come in either order, and are shown as they were given. An
  empty block that's strictly inside the other counts as overlapping it, and is refused.
- The line `No damage was lined up with records.` is only for a sample without spans. It isn't printed
  if there are spans, even if the plan uses no frame.
- A record that comes back unchanged but out of order is counted as intact, and also as moved.
- A wrong record in a missing original's place makes that original altered. Any other is invented.
  If several originals are missing there, the first ones are taken to be altered.
- If a reader warns about all that it makes of one damaged stretch, only those records stand for altered
  originals.
- If a reading is over twice as long as the sample and 10,000 records more, and lacks some original or has
  it out of order, a true record that lies between two floods of its own value may count as moved.
- Of equal records, the lost ones are taken to be those that the damage hit. If only true records come
  back, in order, that's done just as far as their order allows.
- Sectors are counted from byte 0, even if the plan's range starts elsewhere.
- By sector, untested bytes that touch make one region, even across a sector's edge. Tested bytes on either
  side of them are separate regions, even if they show the same.
- Of trials with equal losses, the first is the worst.
- A survey or an examination that's canceled fails with `:interrupted`, whether its reader then returns,
  fails or panics. There's no partial map.
- A reader that calls `runtime.abort_task` with `:transient` interrupts the survey too. That's no crash.
- If the process's memory limit stops a reader while other work holds three fifths of it, the survey or
  examination fails with `:short_of_memory`. That's no crash either. Any other stop for memory is one.
