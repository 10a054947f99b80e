# Reviews
The four bugs below have since been fixed. README.md now warns of sorting and of a panic in a shared edit, and
the owner has settled that a partly tested sector isn't shown whole.

## 2027-01-09, of 7240f4c
I called the package from a program that added it as README.md says, built and run on the real runtime.
I found three bugs, none in the map by sector.

### Bugs, worst first
**1. A record that's changed with no warning is called flagged, if the reader also stops early.**
- Input: the encoding and the records are the bytes 5, 0, 7, and each span is the record's own byte. The
  reader returns each byte by `add`. If one equals the byte before it, it returns that one by `add_suspect`,
  and stops. The plan is `Plan { kinds: [:zero_block], block_size: 1 }`.
- Right answer: `zero 0..1` is `:silent_corruption`. The 5 came back as 0, in its own place and as good, and
  the warning is about the true 0 after it. SPEC.md rules anything else out, and so does NOTES.md: "If a
  record is changed in its own place to equal another, a warning about that other doesn't cover it." It isn't
  the accepted case of a record that equals a lost one, since the true 0 came back too.
- What it did: `:flagged_corruption`, and `map.count(:silent_corruption)` is 0, so README.md's sample check
  passes. If the reader goes on after its warning, the same trial is `:silent_corruption`. Likewise, with the
  records 2, 3, 9, 20 and `:flip_bit(0, 0)`, a reading of 3 and then a suspect 3 is flagged. Its alignment
  says that the 2 was lost and that the 9, which wasn't hit, was altered.

**2. A 100-byte run-length encoding takes 9 minutes and 4.3 GiB to survey, with the default plan and limits.**
- Input: 20 runs, each a little-endian u32 count and then a value. Run `i`, from 0, has the count `3 + i % 4`
  and the value `65 + i`, which makes 90 `u8` records, with no spans. The reader adds the value `count` times,
  and adds an error for a short last run.
- Right answer: the same map, in seconds, and in memory near the reader's 256 MiB. A damaged count is just
  what a survey is for, and the default limits are there so that no damage uses up the machine's memory
  (NOTES.md, rule 7). Called alone under `default_limits`, the reader gets through all 800 flips in 2.3 s.
- What it did: 554 s while other work ran, with a peak of 4,359 MiB. The first 4 runs alone (20 bytes) take
  57 s on an idle machine, with the same peak, even under `STET_MEMORY=2G`. Examining just `:flip_bit(3, 3)`
  of those takes 10 s and as much memory. The reader stays within its limits in that trial.

**3. Records are counted as moved when all came back in order.** The outcome and the loss are right.
- Input: the encoding and the records are 1,024 bytes, where byte `i` is `i * i % 1009 % 4`. The reader
  returns each byte. The damage is `repeat 0..512`.
- Right answer: 1,024 intact, 512 invented and 0 moved. A repeat only inserts, and by NOTES.md a moved record
  is one that came back out of order.
- What it did: 110 moved. With 2,000 such bytes, it's 497.

### Known gaps that could hurt, for the owner to decide
- **Comparing by value can make a format look safer than it is.** The owner has accepted this. The lines `12`
  and `1`, cut at 1, still show a silent loss and no corruption. It also shrinks the losses of long records
  that all differ: take 100 running totals of the one-byte delta 16, and flip bit 4 of byte 0. Every total is
  then wrong, but the trial shows 99 intact and a loss of 1.
- **A partly tested sector isn't shown whole** (the open question in NOTES.md). That's the safe side, but with
  a stride the view by sector is of little use. For a log of 650 records in 16,900 bytes, with a stride of
  64, the report has 3,521 lines, and still 3,198 in sectors of 4,096.

### What else I tried, and found nothing
- Sectors: sizes from 1 to the largest Int, around a frame's size and the encoding's, with the losses of that
  log checked against a model of my own; an empty encoding, an empty plan, and a range that starts mid-sector.
- Plans: the largest block size, stride and longest run. Optional records, and 16,384 records that all differ.
- Readers that recurse without end, ask for terabytes, or panic in a task of their own, with three surveys at
  once. Each is a crash, and the survey goes on. A reader that waits forever is ended by a deadline, and an
  enclosing task's memory limit gives a crash, as README.md says.
- 800,000 random readings of look-alike records that warn about all of a damaged stretch. None was called
  silent corruption.

## 2027-01-09, of 3cd1755
A second review of the same code, again through a caller that isn't committed. I looked where the first
didn't, and found one more bug. The three above are still open.

### Bugs, worst first
**1. A reader that warns about every wrong record is accused of silent corruption, if many change at once.**
- Input: two pages of 1,024 bytes, each with 1,020 one-byte deltas and then their little-endian CRC-32. Delta
  `i`, from 0 and across both pages, is `1 + i * i % 1009 % 3`. The 2,040 records are the running totals, as
  `u8`s that wrap and start from 0 in each page, with no spans. The reader skips a delta of 0 as padding. It
  returns a page's totals by `add` if the CRC is right, and by `add_suspect` if it isn't. A short page gets an
  error. The plan is the default.
- Right answer: `zero 512..528` is `:flagged_corruption`, which README.md gives as "Returned wrong records, and
  warned about each". The reading is 1,004 suspect records for the first page, and then exactly the second
  page's 1,020, as good. tests/warnings.tests has this rule too: "a reader that warns about all that it makes
  of a damaged stretch is never silent". README.md warns that look-alikes can make an outcome better, not worse.
- What it did: `:silent_corruption`, in just that trial of 18,815. So the summary gives the worst verdict there
  is for zeroes, and `expect map.count(:silent_corruption) == 0` fails. The alignment says that original 1,004
  was altered from 200 to 2, but that 2 is the true first record of the undamaged page.
- It takes a long stretch. Among 3,000 random look-alikes, with up to 1,000 replaced by suspect ones, it
  happened in 10 of 3,000 readings. With stretches of under 200, it happened in none of 5,000.

### Known gaps that could hurt, for the owner to decide
- **Sorting the records, as NOTES.md advises, can also bring a false charge of silent corruption.** Store the ids
  4, 7, 6, 5, each followed by its complement, and return an id as suspect if its complement is wrong. Unsorted,
  no flip is silent. Sorted on both sides, two are, whether the suspect goes before its equal, after it or in
  the file's order. A suspect 7 and then a good 7 look just like a 6 that was silently changed in its own place.
  Values can't tell those apart, so weigh this with the first review's bug 1, which pulls the other way.
- **A reader that panics while it edits a shared value ends the whole program,** with exit code 101 and no map.
  Mine read `bytes[0]` in a shared type's `edit self` method, and the survey cut at 0. That's Stet's rule, but
  README.md says only that such a reader can't be stopped, and otherwise promises to survive a panic.
- **The package can't be built with `--js` or `--wasm`,** even if the caller passes `tasks.Limits {}`. README.md
  doesn't say that it's for native programs only, and the compiler says "Its author needs to fix it".

### What else I tried, and found nothing
- Real decoders (JSON, gzip and CSV), with README.md's wrapper and with a failure left uncaught. Records that are
  rows, lists, tuples, Moments, Frozen texts or floats' bits, and one that damage nests a million deep.
- A caller's `stet test` and `stet release`, with README.md's example.
- 17,000 panics in one survey, panics with a file open, and panics that each hold 50 MB. Nothing ran out, and
  memory stayed flat. With no limits, a reader recurses a million deep in a survey, as it does outside one.
- A survey whose reader never waits, ended by a deadline, a lost race, SIGTERM or an enclosing task's CPU limit.
  Each ended at once, and none gave a map.
- Times: 2,000 equal lines, 100,000 lines in blocks of 4,096, runs of up to 64 frames, records that are sorted or
  striped so that their spans are out of order, and both reports for a `span` of a 64 MiB encoding. The slowest
  took 16 s.
