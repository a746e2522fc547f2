// Decides which fields the reader is never shown.
import ./rules { is_matched, item_matches }

// A sensitive field always appears, so no item can hide one.
pub fn is_hidden(field: Str, hidden_fields: [Text], sensitive_fields: Set<Text>) -> Bool {
  claim result == (is_matched(field, hidden_fields) and not sensitive_fields.has(field))

  hidden_fields.any(item => matches(item, field)) and not sensitive_fields.has(field)
}

fn matches(item: Str, field: Str) -> Bool {
  claim result == item_matches(item, field)

  if item.strip_prefix("*") is some(ending) { field.ends_with(ending) } else { field == item }
}
