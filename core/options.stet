pub type Gap = Duration where it >= 0s
pub type RecordCount = Int where it >= 2

// Each gap is the longest pause that still counts as carrying on.
pub data Options {
  // The names of the fields that always appear, in whichever record. An item that begins with `*`
  // matches every name that ends with the rest of it.
  sensitive_fields: List<Text> = [],
  // The names of the fields that never appear, unless they're sensitive. Items match as above.
  hidden_fields: List<Text> = [],
  // Between the changes of one edit.
  edit_gap: Gap = 2m,
  // Between the edits of one action. It also caps `edit_gap`, `bulk_gap` and `batch_gap`.
  session_gap: Gap = 30m,
  // Between one record and the next, for a change to be seen as a bulk action.
  bulk_gap: Gap = 10s,
  // The fewest records that make a bulk action.
  bulk_min_records: RecordCount = 3,
  // From the start of one edit to the start of the next, for them to be seen as a batch.
  batch_gap: Gap = 2s,
  // The fewest records that make a batch.
  batch_min_records: RecordCount = 10,
  // Between the actions of one stretch of the overview.
  stretch_gap: Gap = 4h,
}
