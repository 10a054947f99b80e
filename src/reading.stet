// What a reader made of some bytes: the records that it returned, and the errors that it reported.
pub type Reading<R: Owned> {
  pub readonly records: List<R> = [],
  pub readonly errors: List<Text> = [],
  suspects: Set<Size> = Set(),
  are_all_suspect: Bool = false,
}
  claim every index in @suspects { index < @records.size }
  // A warning is always among the errors.
  claim if @errors.is_empty() { @suspects.is_empty() and not @are_all_suspect }

pub fn Reading.new() -> Reading<R> {
  claim result.records.is_empty() and result.errors.is_empty()

  Reading {}
}

// These records, with no errors.
pub fn Reading.of(take records: List<R>) -> Reading<R> {
  claim identical(result.records, old records) and result.errors.is_empty()

  Reading { records }
}

// An error, with no records.
pub fn Reading.refused(message: Str) -> Reading<R> {
  claim result.records.is_empty() and result.errors == [message]
  claim every index: Size { not result.is_suspect(index) }

  Reading { errors: [message] }
}

pub fn Reading.add(edit self, take record: R) {
  claim identical(@records, old @records + [old record]) and @errors == old @errors
  claim @is_suspect(old @records.size) == old @are_all_suspect
  claim every index: Size { @is_suspect(index) == (old self).is_suspect(index) }

  @records.push(record)
}

// Reports that something was skipped or repaired. That's no warning about the records that are
// returned, which the reader's caller would go on to trust.
pub fn Reading.add_error(edit self, message: Str) {
  claim identical(@records, old @records) and @errors == old @errors + [message]
  claim every index: Size { @is_suspect(index) == (old self).is_suspect(index) }

  @errors.push(message)
}

// Returns a record, with a warning that it may be wrong.
pub fn Reading.add_suspect(edit self, take record: R, message: Str) {
  claim identical(@records, old @records + [old record]) and @errors == old @errors + [message]
  claim every index: Size {
    @is_suspect(index) == (index == old @records.size or (old self).is_suspect(index))
  }

  @add(record)
  @add_error(message)
  @suspects.add(@records.size - 1)
}

// Warns that any record may be wrong, whether it's added before or after this call.
pub fn Reading.suspect_all(edit self, message: Str) {
  claim identical(@records, old @records) and @errors == old @errors + [message]
  claim every index: Size { @is_suspect(index) }

  @add_error(message)
  @are_all_suspect = true
}

// Whether the reader warned about the record at `index`.
pub fn Reading.is_suspect(self, index: Size) -> Bool {
  claim if @errors.is_empty() { not result }

  @are_all_suspect or @suspects.has(index)
}

// The records that were returned as good, from position `start` on.
pub spec fn Reading.trusted_from(self, start: Int) -> [R] {
  decreases @records.size - start
  claim if @errors.size == 0 and 0 <= start <= @records.size {
    identical(result, @records[start..])
  }

  if not (0 <= start < @records.size) { return [] }
  if @is_suspect(start) {
    @trusted_from(start + 1)
  } else {
    [@records[start]] + @trusted_from(start + 1)
  }
}
