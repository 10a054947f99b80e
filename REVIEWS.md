# Reviews

## 2027-01-09, of 7240f4c
I called the package from a program that added it as README.md says, built and run on the real runtime.
I found three bugs, none in the map by sector.

### Bugs, worst first
**1. A record that's changed with no warning is called flagged, if the reader also stops early.**
- Input: the encoding and the records are the bytes 5, 0, 7, and each span is the record's own byte. The
  reader returns each byte by `add`. If one equals the byte before it, it returns that one by `add_suspect`,
  and stops. The plan is `Plan { kinds: [:zero_block], block_size: 1 }`.
- Right answer: `zero 0..1` is `:silent_corruption`. The 5 came back as 0, in its own place and as good, and
  the warning is about the true 0 after it. SPEC.md rules anything else out, and so does NOTES.md: "If a
  record is changed in its own place to equal another, a warning about that other doesn't cover it." It isn't
  the accepted case of a record that equals a lost one, since the true 0 came back too.
- What it did: `:flagged_corruption`, and `map.count(:silent_corruption)` is 0, so README.md's sample check
  passes. If the reader goes on after its warning, the same trial is `:silent_corruption`. Likewise, with the
  records 2, 3, 9, 20 and `:flip_bit(0, 0)`, a reading of 3 and then a suspect 3 is flagged. Its alignment
  says that the 2 was lost and that the 9, which wasn't hit, was altered.

**2. A 100-byte run-length encoding takes 9 minutes and 4.3 GiB to survey, with the default plan and limits.**
- Input: 20 runs, each a little-endian u32 count and then a value. Run `i`, from 0, has the count `3 + i % 4`
  and the value `65 + i`, which makes 90 `u8` records, with no spans. The reader adds the value `count` times,
  and adds an error for a short last run.
- Right answer: the same map, in seconds, and in memory near the reader's 256 MiB. A damaged count is just
  what a survey is for, and the default limits are there so that no damage uses up the machine's memory
  (NOTES.md, rule 7). Called alone under `default_limits`, the reader gets through all 800 flips in 2.3 s.
- What it did: 554 s while other work ran, with a peak of 4,359 MiB. The first 4 runs alone (20 bytes) take
  57 s on an idle machine, with the same peak, even under `STET_MEMORY=2G`. Examining just `:flip_bit(3, 3)`
  of those takes 10 s and as much memory. The reader stays within its limits in that trial.

**3. Records are counted as moved when all came back in order.** The outcome and the loss are right.
- Input: the encoding and the records are 1,024 bytes, where byte `i` is `i * i % 1009 % 4`. The reader
  returns each byte. The damage is `repeat 0..512`.
- Right answer: 1,024 intact, 512 invented and 0 moved. A repeat only inserts, and by NOTES.md a moved record
  is one that came back out of order.
- What it did: 110 moved. With 2,000 such bytes, it's 497.

### Known gaps that could hurt, for the owner to decide
- **Comparing by value can make a format look safer than it is.** The owner has accepted this. The lines `12`
  and `1`, cut at 1, still show a silent loss and no corruption. It also shrinks the losses of long records
  that all differ: take 100 running totals of the one-byte delta 16, and flip bit 4 of byte 0. Every total is
  then wrong, but the trial shows 99 intact and a loss of 1.
- **A partly tested sector isn't shown whole** (the open question in NOTES.md). That's the safe side, but with
  a stride the view by sector is of little use. For a log of 650 records in 16,900 bytes, with a stride of
  64, the report has 3,521 lines, and still 3,198 in sectors of 4,096.

### What else I tried, and found nothing
- Sectors: sizes from 1 to the largest Int, around a frame's size and the encoding's, with the losses of that
  log checked against a model of my own; an empty encoding, an empty plan, and a range that starts mid-sector.
- Plans: the largest block size, stride and longest run. Optional records, and 16,384 records that all differ.
- Readers that recurse without end, ask for terabytes, or panic in a task of their own, with three surveys at
  once. Each is a crash, and the survey goes on. A reader that waits forever is ended by a deadline, and an
  enclosing task's memory limit gives a crash, as README.md says.
- 800,000 random readings of look-alike records that warn about all of a damaged stretch. None was called
  silent corruption.
