import ./span { Span }

// Why a survey or a trial couldn't be made.
pub type Problem =
  | valid_encoding_refused(error: Text)
  | valid_encoding_misread(record: Size)
  | wrong_span_count(spans: Size, records: Size)
  | outside_encoding(end: Int, size: Size)
  | overlapping_blocks(first: Span, second: Span)
  | interrupted
  | short_of_memory

pub Problem is Shown {
  fn text(self) -> Text {
    match self {
      :valid_encoding_refused(error) => "the reader couldn't read the undamaged encoding: {error}"
      :valid_encoding_misread(record) =>
        "the undamaged encoding and the given records differ at record {record}"
      :wrong_span_count(spans, records) =>
        "each record needs one span, but there are {spans} for {records}"
      :outside_encoding(end, size) => "a range ends at {end}, but the encoding ends at {size}"
      :overlapping_blocks(first, second) =>
        "{first} can't be swapped with {second}, as they overlap"
      :interrupted => "the work was canceled before the reader finished"
      :short_of_memory => "the reader was stopped because other work held most of the memory"
    }
  }
}
