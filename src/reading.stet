import ./ends { Ends }
import ./order { is_lone_change, is_subsequence, one_gap }

// What a reader made of some bytes: the records that it returned, and the errors that it reported.
pub type Reading<R: Owned> {
  pub readonly records: List<R> = [],
  pub readonly errors: List<Text> = [],
  suspects: Set<Size> = Set(),
  are_all_suspect: Bool = false,
}
  claim every index in @suspects { index < @records.size }
  // A warning is always among the errors.
  claim if @errors.is_empty() { @suspects.is_empty() and not @are_all_suspect }

pub fn Reading.new() -> Reading<R> {
  claim result.records.is_empty() and result.errors.is_empty()

  Reading {}
}

// These records, with no errors.
pub fn Reading.of(take records: List<R>) -> Reading<R> {
  claim identical(result.records, old records) and result.errors.is_empty()

  Reading { records }
}

// An error, with no records.
pub fn Reading.refused(message: Str) -> Reading<R> {
  claim result.records.is_empty() and result.errors == [message]
  claim every index: Size { not result.is_suspect(index) }

  Reading { errors: [message] }
}

pub fn Reading.add(edit self, take record: R) {
  claim identical(@records, old @records + [old record]) and @errors == old @errors
  claim @is_suspect(old @records.size) == old @are_all_suspect
  claim every index: Size { @is_suspect(index) == (old self).is_suspect(index) }

  @records.push(record)
}

// Reports that something was skipped or repaired. That's no warning about the records that are
// returned, which the reader's caller would go on to trust.
pub fn Reading.add_error(edit self, message: Str) {
  claim identical(@records, old @records) and @errors == old @errors + [message]
  claim every index: Size { @is_suspect(index) == (old self).is_suspect(index) }

  @errors.push(message)
}

// Returns a record, with a warning that it may be wrong.
pub fn Reading.add_suspect(edit self, take record: R, message: Str) {
  claim identical(@records, old @records + [old record]) and @errors == old @errors + [message]
  claim every index: Size {
    @is_suspect(index) == (index == old @records.size or (old self).is_suspect(index))
  }

  @add(record)
  @add_error(message)
  @suspects.add(@records.size - 1)
}

// Warns that any record may be wrong, whether it's added before or after this call.
pub fn Reading.suspect_all(edit self, message: Str) {
  claim identical(@records, old @records) and @errors == old @errors + [message]
  claim every index: Size { @is_suspect(index) }

  @add_error(message)
  @are_all_suspect = true
}

// Whether the reader warned about the record at `index`.
pub fn Reading.is_suspect(self, index: Size) -> Bool {
  claim if @errors.is_empty() { not result }

  @are_all_suspect or @suspects.has(index)
}

// Whether a changed or invented record was returned without a warning about it.
pub spec fn hides_wrong_record<R: Equal + Owned>(reading: Reading<R>, originals: [R]) -> Bool {
  any index, record in reading.records {
    not originals.has(record) and not reading.is_suspect(index)
  }
}

// Whether one record came back changed and with no warning, while every other that came back is the
// original at its own position. The reader may have stopped early. True records in order don't
// count.
pub spec fn hides_lone_change<R: Equal + Owned>(reading: Reading<R>, originals: [R]) -> Bool {
  not is_subsequence(reading.records, originals) and any index in 0..reading.records.size {
    is_lone_change(index, originals, reading.records) and not reading.is_suspect(index)
  }
}

// Whether the reading is the originals with one stretch replaced by records that all have warnings.
pub spec fn flags_one_stretch<R: Equal + Owned>(reading: Reading<R>, originals: [R]) -> Bool {
  any ends: Ends {
    ends.are_equal_in(originals, reading.records) and warns_between(reading, ends)
  }
}

pub spec fn warns_between<R: Owned>(reading: Reading<R>, ends: Ends) -> Bool {
  every index in ends.front..reading.records.size - ends.back { reading.is_suspect(index) }
}

// The records that were returned as good, from position `start` on.
pub spec fn Reading.trusted_from(self, start: Int) -> [R] {
  decreases @records.size - start
  claim if @errors.size == 0 and 0 <= start <= @records.size {
    identical(result, @records[start..])
  }

  if not (0 <= start < @records.size) { return [] }
  if @is_suspect(start) {
    @trusted_from(start + 1)
  } else {
    [@records[start]] + @trusted_from(start + 1)
  }
}

// If all of the records are true, so are the ones that were returned as good.
pub proof fn trusted_are_true<R: Equal + Owned>(reading: Reading<R>, start: Int, originals: [R]) {
  require 0 <= start <= reading.records.size
  claim if is_subsequence(reading.records[start..], originals) {
    is_subsequence(reading.trusted_from(start), originals)
  }

  decreases originals.size

  if start < reading.records.size and originals.size > 0 {
    trusted_are_true(reading, start, originals[1..])
    trusted_are_true(reading, start + 1, originals[1..])
  }
}

// So the rule for a stretch with warnings never clashes with those for a record without one.
pub proof fn flagged_stretch_hides_nothing<R: Equal + Owned>(reading: Reading<R>, originals: [R]) {
  claim if flags_one_stretch(reading, originals) {
    is_subsequence(reading.trusted_from(0), originals) and not hides_lone_change(reading, originals)
  }

  prove every ends: Ends {
    if ends.are_equal_in(originals, reading.records) and warns_between(reading, ends) {
      is_subsequence(reading.trusted_from(0), originals)
        and not hides_lone_change(reading, originals)
    }
  } by {
    trusted_ends_are_true(reading, originals, ends, 0, 0)
    one_gap(reading.records, originals, reading.records.size - ends.back)
  }
}

// The records from `start` on stand for the originals from `next` on.
proof fn trusted_ends_are_true<R: Equal + Owned>(
  reading: Reading<R>,
  originals: [R],
  ends: Ends,
  start: Int,
  next: Int,
) {
  require ends.are_equal_in(originals, reading.records), warns_between(reading, ends)
  require 0 <= start <= reading.records.size, 0 <= next <= originals.size
  require if start < ends.front {
    next == start
  } else {
    originals.size - next >= min(reading.records.size - start, ends.back)
  }

  claim is_subsequence(reading.trusted_from(start), originals[next..])
  decreases reading.records.size - start + originals.size - next

  left = reading.records.size - start
  if left == 0 { return }
  if start < ends.front or originals.size - next == left <= ends.back {
    trusted_ends_are_true(reading, originals, ends, start + 1, next + 1)
  } else if left > ends.back {
    trusted_ends_are_true(reading, originals, ends, start + 1, next)
  } else {
    trusted_ends_are_true(reading, originals, ends, start, next + 1)
  }
}
