# damagemap
What can one bad byte cost? This Stet package is for designers of logs and save formats. Give it a
valid encoding, its records and your reader. It flips bits, zeroes, repeats and swaps blocks and whole
records, and cuts off the tail, and then maps where the reader notices, recovers, loses extra records
or silently returns wrong data.

The package is for native programs only. Builds for JavaScript and WebAssembly fail.

## Run a survey
Add the package to your program:

    stet add path/to/this/folder local/damagemap

In package.stet, put `may use tasks` on an indented line below the package's entry. It needs that to run
your reader in a task of its own, where a panic or an endless loop can be caught (see [Limits](#limits)).

A *survey* is made of *trials*. Each trial does one act of damage to a fresh copy of the encoding, calls your
reader on it, and compares what comes back with the original records. This program prints the report below it.

```stet
import local/damagemap { Plan, Reading, Sample, survey }

// Each score is stored twice.
fn read_scores(bytes: [u8]) -> Reading<u8> {
  var reading = Reading<u8>()
  for pair in bytes.chunks(2) {
    if pair is [score, again] and score == again {
      reading.add(score)
    } else {
      reading.add_error("bad score")
      break
    }
  }

  reading
}

fn main() {
  sample = Sample<u8> { encoding: [7, 7, 0, 0, 9, 9], records: [7, 0, 9] }
  map = survey(sample, read_scores, Plan { kinds: [:flip_bit, :zero_block], block_size: 2 })
  Console.print("{map}")
}
```
```text
3 records in 6 bytes
No spans were given, so any loss of two or more records is extra.
No damage was lined up with records.

damage          trials  excluded  worst loss  caused by             worst outcome      shown by
flip a bit          48         0           3  flip bit 0 of byte 0  extra loss         flip bit 0 of byte 0
zero a block         2         1           1  zero 0..2             silent corruption  zero 0..2
repeat a block       0         0                                    untested
swap blocks          0         0                                    untested
cut the tail         0         0                                    untested

damage          bytes  worst outcome      worst loss
flip a bit      0..4   extra loss                  3
                4..6   noticed                     1
zero a block    0..2   silent corruption           1
                2..4   untested
                4..6   silent corruption           1
repeat a block  0..6   untested
swap blocks     0..6   untested
cut the tail    0..6   untested
```
The first table sums up each kind of damage, and the second shows where it does harm. Damage that would leave
the bytes unchanged is *excluded*. Bytes 2..4 were zero already, so zeroing them tested nothing.

A replayed record is no loss, so don't go by the losses alone. Look under `shown by`, which names the first
trial that had the worst outcome. For a larger example, demo/main.stet compares two designs for a checksummed log.

## What the results mean
Each trial counts what became of the records. Every original is intact, altered or lost.

| Count | Meaning |
|-|-|
| `intact` | The original came back unchanged. |
| `altered` | The original didn't come back, and a wrong record came in its place. |
| `lost` | The original didn't come back, and no record stands for it. |
| `invented` | A returned record stands for no original. A second copy of a record is invented too. |
| `moved` | The original came back unchanged but out of order. It also counts as intact. |

A trial's *loss* is the number of originals that were altered or lost. The loss of a record is *extra* if the
damage didn't hit that record's bytes. If you don't say where the records lie, every loss after the first is extra.

Each trial also has one outcome. These are in order, from best to worst:

| Outcome | What the reader did |
|-|-|
| `:harmless` | Returned every record, with no error. |
| `:recovered` | Returned every record, and reported the damage. |
| `:noticed` | Reported the damage, and lost records, but no extra ones. |
| `:extra_loss` | Reported the damage, and lost extra records. |
| `:flagged_corruption` | Returned wrong records, and warned about each. |
| `:crashed` | Panicked, or went over a limit. Every record counts as lost. |
| `:silent_loss` | Lost records, with no error. |
| `:silent_corruption` | Returned a changed, invented, repeated or reordered record as good. |

**Records are compared by value, so choose ones that damage can't turn into each other.** It isn't enough
that they differ. A changed record that equals another original can pass for that one, and the trial then shows
a better outcome or a smaller loss than it should. If the lines `12` and `1` are cut after the first byte, the
changed record `1` passes for the second, and the trial shows a loss, not corruption. Records with few values,
such as single bytes, often pass for each other. Long, unrelated records are best.

## What you supply
**A `Sample`** has the `encoding` and its `records`, which can be of any type that a Map takes as a
key. For a float, use its `bits()`. If you can, add `spans`, with a `Span { start, end }` for each
record's bytes. They tell a survey which losses are extra, and let it damage whole records. **A span should
include its record's separator or padding,** or else a repeat of it won't look like the record written twice.

**A reader** takes bytes and returns a `Reading`, which it builds with these calls:

| Call | Meaning |
|-|-|
| `add(record)` | Returns a record as good. |
| `add_error(message)` | Reports that something was skipped or repaired. This doesn't excuse a wrong record. |
| `add_suspect(record, message)` | Returns a record, with a warning that it may be wrong. The warning covers just that record. |
| `suspect_all(message)` | Warns that any of the records may be wrong. |

Wrap an all-or-nothing decoder as
`bytes => Reading.of(decode(bytes)) catch e { Reading.refused("{e}") }`.

**A `Plan`** is optional, and chooses the damage:

| Field | Default | Meaning |
|-|-|-|
| `kinds` | all five | These can be `:flip_bit`, `:zero_block`, `:repeat_block`, `:swap_blocks` and `:cut_tail`. |
| `block_size` | 16 | A block is zeroed, inserted again after itself, or swapped with the next. |
| `more_block_sizes` | none | Each is used as `block_size` is. Their order and repeats don't matter. |
| `longest_run` | 1 | Up to this many [frames](#damage-to-whole-records) are damaged together. 0 turns that off. |
| `span` | everything | Only these bytes are tested. Blocks are counted from its start. |
| `stride` | 1 | Only bytes, blocks and runs that start at least this many bytes apart are tested. |

## What you get
`survey` returns a `DamageMap`:

| Member | What it gives |
|-|-|
| `regions()`, `regions_of(kind)` | Byte ranges, each with its `worst` outcome and loss, or none if it's untested |
| `sector_regions(size)`, `sector_regions_of(kind, size)` | The regions [by sector](#by-sector) |
| `worst_loss(kind)` | The trial of that kind with the largest loss |
| `worst_outcome(kind)` | The first trial of that kind that had its worst outcome, or none if it's untested |
| `count(outcome)` | A number of trials, as in `expect map.count(:silent_corruption) == 0` |
| `trials`, `trials_of(kind)`, `trials_at(offset)` | Trials, each with its `damage`, `outcome`, `counts` and `extra_loss` |
| `excluded` | The damage that would have changed nothing |
| `"{map}"`, `summary()` | The report above, or just its first table |
| `sector_report(size)` | The report, with the regions by sector in its second table |

A trial shows in the regions of the bytes that it *tested*. A flip tests its byte, a cut tests just the first
byte that it removes, and other damage tests every byte of its blocks.

To look into a trial, call `examine(sample, reader, trial.damage)`. It returns the `reading`, and an
`alignment` that gives the fate of each original and lists the invented and moved records.

You can also examine a swap of any two blocks, as `:swap_blocks(first, second)` with a `Span` for each.
Bytes that lie between the blocks stay between them, and are neither tested nor hit.

## What can end a survey
If your reader fails, and doesn't catch the failure, the survey ends with that failure and there's no map.
The same goes for an examination. Both can also end with a `Problem`:

| Problem | Cause |
|-|-|
| `:valid_encoding_refused` | The reader reported an error, panicked or went over a limit on the undamaged encoding. The message says which. |
| `:valid_encoding_misread` | The reader didn't give exactly the sample's records for the undamaged encoding. |
| `:wrong_span_count` | The sample has spans, but not one for each record. |
| `:outside_encoding` | A record's span, the plan's span or the examined damage reaches past the end of the encoding. |
| `:overlapping_blocks` | The blocks of an examined swap overlap. |
| `:interrupted` | The work was canceled, whether the reader then returned, failed or panicked. |
| `:short_of_memory` | The reader was stopped because other work held most of the process's memory. |

## The rules of blame
If a reader warns about some records and not others, these rules decide whether its corruption is silent.
The last three matter where a wrong record equals a true one, and just one of them has a warning.

1. **An unknown record.** It's silent corruption if a record that was returned as good equals no original. More
   widely, it's silent corruption unless the good records are the originals in order, perhaps with some left out.
2. **A lone change.** Suppose that one record comes back changed with no warning, and every other that comes back
   is the original at its own position. That's silent corruption, even if the reader stops early. The one
   exception is a reading that's just the originals in order, with some left out.
3. **A flagged stretch.** Suppose that a reading is the originals with one stretch replaced by records that all
   have warnings. That's never silent corruption, however long the stretch, and however alike the records.
4. **A record altered in place.** Beyond those rules, values may not show which record is wrong, so the alignment
   decides. It's silent corruption if an original is altered, and the record in its stead is at the same position
   and has no warning.

**The last rule can err either way.** It can excuse a silent change, or blame a true record for an equal one, and
so accuse a reader that warned about every wrong record. The alignment can also call a record with no warning
invented or moved, or put it in an original's stead at another position, while the outcome is `:flagged_corruption`.

If the order of your records doesn't matter, sort them in both the sample and the reader. But **sorting can bring
a false charge,** since it moves a wrong record into a true one's place. If 4, 7, 6, 5 comes back as 4, a 6 with a
warning, 6, 5, that's flagged corruption. Sorted on both sides, it looks as if the 7 had silently become the good 6,
and it's called silent corruption.

## Damage to whole records
Retried and reordered writes move whole records, which blocks on a grid almost never
line up with. So if there are spans, a survey damages whole records too:

- A *frame* is the bytes of a record's span. Spans that share a byte, directly or through others, make one
  frame. Spans that only touch don't, and an empty span makes none. Frames go in byte order, and only those
  that lie wholly inside the plan's `span` are used.
- A *run* is one or more consecutive frames, with any bytes between them. Every length up to `longest_run`
  is tried, starting at every frame where it fits. Raise it if your writer retries whole batches.
- As far as `kinds` allows, each run is zeroed, repeated, and swapped with the run of as many frames that
  comes next. The tail is also cut at its first byte. These trials count under their kinds like any others.
- A swap leaves any bytes between the two runs between them, as in `swap 1..3 with 4..5`.
- For each length, the stride takes the first run, and then each that starts at least `stride` bytes after
  the last one taken.

Damage of the same kind to the same ranges is tried or excluded once, however many ways lead to it. Trials
and exclusions go by kind, then by where the first block starts and ends, and then likewise for the second.
Flips and cuts go by position.

## By sector
Disks fail by the sector, and a log's regions can change at every record. So you can read a map in sectors of
any size from 1 byte up, without surveying again, as in `map.sector_regions_of(:cut_tail, 512)`.

- Sectors are counted from byte 0 of the encoding, whatever the plan's `span`. The last may be short.
- A sector shows the worst outcome and the largest loss of the trials that tested any of its bytes. The two
  may come from different trials.
- A trial that tested bytes in several sectors counts in each. No new damage is tried, so to zero whole
  sectors, make their size one of the plan's block sizes.
- Neighbors make one region if they show the same outcome and the same loss. `regions()` goes by the
  outcome alone, so sectors of 1 byte can give more regions than it does.
- **Untested bytes stay untested,** even if the rest of their sector was tested, since they could do worse.
  So a `span`, a `stride` or excluded damage can make a region start or end inside a sector.

`map.sector_report(4096)` has the usual summary and then, for the demo's plain log:
```text
In sectors of 4,096 bytes
damage          bytes  worst outcome      worst loss
flip a bit      0..77  extra loss                  6
zero a block    0..77  extra loss                  6
repeat a block  0..77  silent corruption           5
swap blocks     0..77  silent corruption           6
cut the tail    0..77  silent loss                 6
```

## Time and memory
By default there are about nine trials for each byte, and each reads the whole encoding. Each length of run
adds about three for each frame. With a simple reader of lines, 16 KiB took 4 seconds and 64 KiB took a
minute. For more, set `span` or `stride`: 40,000 records in 1 MiB, with a block size and a stride of 4,096,
took 2 to 8 seconds. It's far slower if one flip changes most of many look-alike records: 4,000 one-byte
deltas took a minute.

**A damaged count** can make a reader return many millions of records. If it stays within its limits, that
reading is judged like any other, in about one more byte for each record. A run-length encoding of 100 bytes,
whose readings had up to 134 million records, took 3 seconds and 260 MiB. **`examine` may need far more
memory,** since it lists each invented record: over 1 GiB for that reading.

## Limits
By default, each call of the reader gets **2 seconds of CPU time and 256 MiB of memory**, in `survey` and in
`examine`. A trial that goes over either is a crash, and the survey goes on.

Limits that you pass replace both defaults. To change one and keep the other, start from the package's
`default_limits`:

| For | Pass as `limits:` |
|-|-|
| A slow reader | `tasks.Limits { ..default_limits, cpu: :total(30s) }` |
| A hungry reader | `tasks.Limits { ..default_limits, memory: 1 << 30 }` |
| No limits at all | `tasks.Limits {}` |

- A reader that spins takes its 2 seconds in each such trial, so lower `cpu` if there are many.
- A reader that waits forever is ended only by a cancel or a deadline.
- If the survey runs inside a task whose own memory limit stops the reader, that counts as a crash too.
- The runtime can't stop a reader while it's editing a shared value, and doesn't count what it leaves
  in one, or a child process (`stet doc TASKS.limits`).
- **A reader that panics while it edits a shared value ends the whole program,** with exit code 101 and no
  map. That's in a shared type's `edit self` method, a shared port's, or an `atomic` block. To avoid it, decode
  into the reader's own variables, and hand the shared value only finished results, in an edit that can't
  panic. Or give each call its own copy of the state.
- In a test, call `sim.allow_panics` first, or a crash fails the test.

## What's proved and what's only tested
The proofs go by the records' values, as the survey does.

**These are proved of every trial that `survey` or `examine` returns:**
- It's judged by what the reader returned for that trial's damaged bytes. It's `:crashed` exactly when that
  call was reported as a crash, and then every record is lost.
- It keeps all four [rules of blame](#the-rules-of-blame), and nothing else is called silent corruption. A survey
  shows no alignment, so there the last rule is proved of one that's true to the reading. That `examine` then
  shows the same trial is only tested.
- The other outcomes mean what their table says, but counting the extra losses, which tells `:noticed` from
  `:extra_loss`, is only tested.
- A reader that returns only true records, in order, is never accused of corruption, and none of its
  records is counted as altered, invented or moved.
- If all of the originals come back in order, with or without others among them, all are intact and
  none is moved.
- Each original is counted once. An intact one came back equal, and an altered one has a different
  record in its stead. Each returned record stands for one original, or else is invented. An original
  is only altered or lost if every equal record that came back stands for another, intact one.
- Its damage changed the bytes. The rest of the damage that was listed for the plan is `excluded`, and
  wouldn't have changed them.

**These are proved of the damage that's listed for a plan:**
- No act is listed twice.
- Adding a block size or raising the longest run takes none of it away. That the trials then come out
  the same is only tested.
- Damage that's listed only because there are spans never starts or ends in the middle of one.
- With a longest run of 0, the same acts are listed with spans as without.

**These are proved of a map:**
- `regions()` and `regions_of(kind)` cover each byte once. A byte is untested exactly when no trial (of
  that kind) tested it. Otherwise its region shows the worst outcome of those that did, in the order
  of their table, and a loss that's no smaller than any of theirs.
- `sector_regions` and `sector_regions_of` put each byte in exactly one region, in order, for any sector size.
  A byte is untested exactly when no trial (of that kind) tested it, and never shows a better outcome or a
  smaller loss than one that did. A tested byte shows exactly the worst outcome and the largest loss of those
  that tested any byte of its sector. No region is empty, and no two neighbors show the same.
- `worst_loss` is a real trial of that kind, and no trial of that kind lost more.
- `worst_outcome` is the first trial of that kind with its outcome, and no trial of that kind did worse.
- `count` is 0 exactly when no trial had that outcome, and `trials_at` has just the trials that tested the byte.
- The summary's cells for a kind have its worst loss, its worst outcome and the damage that showed that
  outcome. Printing them is only tested.

**The proofs stop here:**
- They're about calls that return. They don't say that a survey succeeds, or how much time or memory it takes.
- The function that runs the reader in a task of its own is proved to be given your limits, or the defaults
  if you pass none. That it enforces them is only tested. They limit the reader alone, and not the work of
  judging what it returns. That a survey judges a huge reading in little memory is only tested.
- Generic code is proved for the readers in this package, and for Text records, or in places Int. For your
  own types and readers, it's the same code but not a checked proof.

**These are only tested, against plain models:**
- Which frames the spans make, and which damage a plan lists, of which kind and in what order.
- How many losses are extra, and whether a missing record is called altered or lost.
- That a region of `regions()` is as long as it can be, and shows no larger a loss than its trials.
- What the report prints.

**These are only tested, by examples:**
- That the reader's results and warnings get out of its task.
- That a panic, or going over the CPU or memory limit, is a crash, and that a panic in a shared edit ends the program.
- That a reader within its limits gets the same map as with none.
- That good samples and swaps are accepted, and that each `Problem` comes when its table says.
- Which records are moved, where some original is missing or out of order.
- What the report by sector prints.
- That the outcomes are ranked as on this page, and that its first example prints the report that's shown.

**These are checked at run time:** the sample and the ranges that you pass, the package's own indexes, and that
the pairs which the `diff` library proposes are of equal records, in order.
