pub type Gap = Duration where it >= 0s

// Each gap is the longest pause that still counts as carrying on.
pub data Options {
  // The names of the fields that always appear, in whichever record.
  sensitive_fields: List<Text> = [],
  // Between the changes of one edit.
  edit_gap: Gap = 2m,
  // Between the edits of one action. It's also an upper limit on `edit_gap`.
  session_gap: Gap = 30m,
}
