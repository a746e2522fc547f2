// Decides which fields the items of `sensitive_fields` or `hidden_fields` match.
import ./rules { is_matched, item_matches }

// Returns whether any item matches each field. There may be thousands of exact names, so only the
// starred items are tried one by one.
pub fn match_all(fields: [Str], items: [Text]) -> List<Bool> {
  claim result.size == fields.size
  claim every index, field in fields { result[index] == is_matched(field, items) }

  names = Set.of(items)
  starred = items.filter(item => item.starts_with("*"))
  fields.map(field => names.has(field) or starred.any(item => matches_ending(item, field)))
}

fn matches_ending(item: Str, field: Str) -> Bool {
  claim item_matches(item, field) == (result or item == field)

  item.strip_prefix("*") is some(ending) and field.ends_with(ending)
}
