# Notes

## Open questions
None.

## Rules that must always hold
1. A changed or invented record that comes back without a warning is always called silent corruption,
   as far as values can show it. One that's changed in its own place isn't excused by a warning about
   another, wherever the reader stops, though rule 2 comes first.
2. A reader that returns only true records, in order, is never accused of corruption.
3. A reader that warns about all that it makes of one damaged stretch is never accused of silent corruption.
4. In each trial, every original record is counted once: as intact, altered or lost.
5. If all of the originals come back in order, none is counted as moved.
6. Damage that leaves the bytes unchanged is never counted as a trial.
7. Damage of the same kind to the same ranges is tried or excluded once, however many ways lead to it.
8. Adding a block size or raising the longest run never takes a trial away or changes one.
9. Damage that's made from frames never splits a record's span.
10. Each byte is in exactly one region, by sector too. A byte that no trial tested stays marked untested,
    even inside a sector whose other bytes were tested.
11. The map and the worst losses never make a format look safer than one of its trials showed. No byte
    shows a better outcome or a smaller loss than a trial that tested it, by sector or otherwise.
12. Unless the caller passes limits, no damage can make the reader compute forever or use up the
    machine's memory, as far as the runtime's limits reach (README.md says where they don't).
13. The limits that a caller passes are the only ones that the package puts on the reader, and a reader
    that stays within its limits gets the same map as it would with none.

## Other rules
- Damage to a block or a run tests even a byte that keeps its value. The bytes between a swap's blocks
  stay untested and unhit even if it shifts them.
- The last block of each size may be short. It's swapped only with the block before it.
- A run is swapped with the one that comes next, even if the stride skips that one.
- The blocks of a swap that's examined can come in either order, and are shown as they were given. An
  empty block that's strictly inside the other counts as overlapping it, and is refused.
- The line `No damage was lined up with records.` is only for a sample without spans. It isn't printed
  if there are spans, even if the plan uses no frame.
- An alignment lists the moved records in the order of their originals.
- If more originals are missing in one place than there are wrong records, the first ones are taken to be altered.
- If a reader warns about all that it makes of one damaged stretch, only those records stand for altered
  originals.
- If a reading is over twice as long as the sample and 10,000 records more, and lacks some original or has
  it out of order, a true record that lies between two floods of its own value may count as moved.
- Of equal records, the lost ones are taken to be those that the damage hit. If only true records come
  back, in order, that's done just as far as their order allows.
- By sector, untested bytes that touch make one region, even across a sector's edge. Tested bytes on either
  side of them are separate regions, even if they show the same.
- Of trials with equal losses, the first is the worst.
- A reader that calls `runtime.abort_task` with `:transient` ends the survey with `:interrupted`. That's no crash.
- If the process's memory limit stops a reader while other work holds three fifths of it, the survey or
  examination fails with `:short_of_memory`. That's no crash either. Any other stop for memory is one.
