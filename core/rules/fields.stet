// Which fields are sensitive, and which are hidden. Every claim goes by these two words.
part of rules

pub spec fn is_sensitive(field: Str, options: Options) -> Bool {
  opaque

  is_matched(field, options.sensitive_fields)
}

// A sensitive field always appears, so no item can hide one.
pub spec fn is_hidden(field: Str, options: Options) -> Bool {
  opaque

  is_matched(field, options.hidden_fields) and not is_sensitive(field, options)
}

// The items of `sensitive_fields` and of `hidden_fields` match in the same way.
pub spec fn is_matched(field: Str, items: [Text]) -> Bool {
  any item in items { item_matches(item, field) }
}

// Whether the item is the field's name, or is a `*` and then the end of that name.
pub spec fn item_matches(item: Str, field: Str) -> Bool {
  opaque

  start = field.size - (item.size - 1)
  item == field
    or (item.size > 0 and item[0] == '*' and start >= 0 and item.bytes[1..] == field.bytes[start..])
}
