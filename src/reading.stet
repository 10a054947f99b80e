// What a reader made of some bytes: the records that it returned, and the errors that it reported.
pub type Reading<R: Owned> {
  pub readonly records: List<R> = [],
  pub readonly errors: List<Text> = [],
  suspects: Set<Size> = Set(),
  are_all_suspect: Bool = false,
}
  claim every index in @suspects { index < @records.size }

pub fn Reading.new() -> Reading<R> { Reading {} }

// These records, with no errors.
pub fn Reading.of(take records: List<R>) -> Reading<R> { Reading { records } }

// An error, with no records.
pub fn Reading.refused(message: Str) -> Reading<R> { Reading { errors: [message] } }

pub fn Reading.add(edit self, take record: R) {
  claim @is_suspect(old @records.size) == old @are_all_suspect

  @records.push(record)
}

// Reports that something was skipped or repaired. That's no warning about the records that are
// returned, which the reader's caller would go on to trust.
pub fn Reading.add_error(edit self, message: Str) {
  claim every index: Size { @is_suspect(index) == (old self).is_suspect(index) }

  @errors.push(message)
}

// Returns a record, with a warning that it may be wrong.
pub fn Reading.add_suspect(edit self, take record: R, message: Str) {
  @add(record)
  @suspects.add(@records.size - 1)
  @add_error(message)
}

// Warns that any record may be wrong, whether it's added before or after this call.
pub fn Reading.suspect_all(edit self, message: Str) {
  @are_all_suspect = true
  @add_error(message)
}

// Whether the reader warned about the record at `index`.
pub fn Reading.is_suspect(self, index: Size) -> Bool { @are_all_suspect or @suspects.has(index) }

// Whether a changed or invented record was returned without a warning about it.
pub spec fn hides_wrong_record<R: Equal + Owned>(reading: Reading<R>, originals: [R]) -> Bool {
  any index, record in reading.records {
    not originals.has(record) and not reading.is_suspect(index)
  }
}
