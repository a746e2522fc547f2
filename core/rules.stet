// The rules of NOTES.md, in terms of just what a caller can see. These are only for claims, and
// share nothing with the code that makes the entries.
//
// A function that takes a `level` is about any of the three. One that takes `edits` or `actions` is
// about just that level.

// The words that the rules share.
part rules/fields, rules/log

// The rules themselves.
part rules/structure, rules/sensitive, rules/truth, rules/kinds
part rules/reverting, rules/summaries, rules/hidden

import ./entries { Entry, FieldChange, Kind }
import ./options { Options }
import ./summaries { FieldSummary, ValueCount }
import ./timeline { Change }
