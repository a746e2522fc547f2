// Helpers that all the examples share. core/samples.tests says how a row is written.
import activity { Entry, History, Kind, Options, condense }
import ../core/samples { changes_from }

pub fn history_of(rows: [Text], options: Options = Options {}) -> History {
  condense(changes_from(rows), options)
}

pub fn sensitive_role() -> Options { Options { sensitive_fields: ["role"] } }

pub fn kinds_in(level: [Entry]) -> List<Kind> { level.map(entry => entry.kind) }

pub fn positions_in(level: [Entry]) -> List<List<Size>> { level.map(entry => entry.changes) }

pub fn reverted_in(level: [Entry]) -> List<List<Size>> { level.map(entry => entry.reverted) }

// Writes an entry's fields as the rows do, with a "!" after each that's sensitive, and then the
// values that it lists.
pub fn fields_of(entry: Entry) -> List<Text> {
  entry.fields.map(shown => {
    flag = if shown.is_sensitive { "!" } else { "" }
    ends = "{shown.old_value else ""}>{shown.new_value else ""}"
    values = shown.values.map(value => value else "unset").join(",")
    "{shown.record}.{shown.field} {ends}{flag}{values}"
  })
}
