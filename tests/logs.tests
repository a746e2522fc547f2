// Makes audit logs for generated tests. They have few authors, records, fields and values, so that
// their changes often run into each other.
import activity { Change, Options, RecordCount }
import random

pub type Author = ann | bob | cat
pub type Record = t1 | t2 | t3 | t4
pub type Field = title | role

// Empty text is a value like any other, and isn't the same as none.
pub table Value | text: Str {
  red           | "red"
  green         | "green"
  blue          | "blue"
  empty         | ""
}

// These are the default gaps, a second to go just past them, and the shortest gap that's allowed.
pub table Pause | length: Duration {
  zero          | 0s
  second        | 1s
  batch_gap     | 2s
  bulk_gap      | 10s
  edit_gap      | 2m
  session_gap   | 30m
  stretch_gap   | 4h
}

pub type Step =
  | set(Author, Record, Field, Value?)
  | set_everywhere(Author, Field, Value?)
  // Puts back the old values of this many of the log's latest changes.
  | undo(Author, Few)
  | set_without_logging(Record, Field, Value?)
  | wait(Pause)

pub type Few = Int where 1 <= it <= 5
pub type Steps = List<Step> where it.size <= 40

// One author's values for a field, and whether they pause after each, which ends an edit.
pub data Turn { author: Author, values: List<(Value, Bool)> } where values.size <= 5

// Authors take turns at a single field. Plain steps are spread too thinly to get far into one.
pub type Tussle = List<Turn> where it.size <= 6

pub fn steps_of_tussle(tussle: Tussle) -> List<Step> {
  var steps = List<Step>()
  for turn in tussle {
    for (value, pauses) in turn.values {
      steps.push(:set(turn.author, :t1, :title, value))
      if pauses { steps.append([:wait(:edit_gap), :wait(:second)]) }
    }
  }

  steps
}

// A stop at one record, to give its role some values. Two pauses in a row end a bulk action.
pub data Visit { record: Record, is_green: List<Bool>, pauses: Bool } where is_green.size <= 3

// One author goes from record to record, whose roles all start out red. Plain steps seldom put a
// field straight back in the middle of a bulk action.
pub type Tour = List<Visit> where it.size <= 10

pub fn steps_of_tour(tour: Tour) -> List<Step> {
  var steps: List<Step> = [:set_everywhere(:bob, :role, :red)]
  for visit in tour {
    for is_green in visit.is_green {
      steps.push(:set(:ann, visit.record, :role, if is_green { :green } else { :red }))
    }

    if visit.pauses { steps.push(:wait(:bulk_gap)) }
  }

  steps
}

// What happens next in a job. It's Bob's, and Ann sometimes gets in his way.
pub type Task =
  | set(Record, Field, Value?)
  | set_and_put_back(Record, Field, Value?)
  | set_everywhere(Field, Value?)
  | undo(Few)
  | set_by_ann(Record, Field, Value?)
  | set_without_logging(Record, Field, Value?)

pub type Seconds = Int where 0 <= it <= 3

// Each task comes with the pause after it. Plain steps seldom pause for about a batch's gap.
pub data Job { tasks: List<(Task, Seconds)>, needs_three_records: Bool } where tasks.size <= 20

pub fn steps_of_job(job: Job) -> List<Step> {
  var steps = List<Step>()
  for (task, seconds) in job.tasks {
    match task {
      :set(record, field, value) => steps.push(:set(:bob, record, field, value))
      :set_and_put_back(record, field, value) =>
        steps.append([:set(:bob, record, field, value), :wait(:second), :undo(:bob, 1)])
      :set_everywhere(field, value) => steps.push(:set_everywhere(:bob, field, value))
      :undo(count) => steps.push(:undo(:bob, count))
      :set_by_ann(record, field, value) => steps.push(:set(:ann, record, field, value))
      :set_without_logging(record, field, value) =>
        steps.push(:set_without_logging(record, field, value))
    }

    steps.grow_by(seconds, :wait(:second))
  }

  steps
}

// With no lists, the role is sensitive and nothing is hidden.
pub fn options_of_job(
  job: Job,
  lists: Lists = Lists { sensitive: [:role], hidden: [] },
) -> Options {
  batch_min_records: RecordCount = if job.needs_three_records { 3 } else { 2 }
  Options {
    sensitive_fields: texts_of(lists.sensitive),
    hidden_fields: texts_of(lists.hidden),
    batch_min_records,
  }
}

pub data Settings {
  sensitive_fields: List<Field>,
  edit_gap: Pause,
  session_gap: Pause,
  bulk_gap: Pause,
  batch_gap: Pause,
  stretch_gap: Pause,
  bulk_min_records: Few,
  batch_min_records: Few,
}

// With no settings, the gaps are the defaults and the role is sensitive.
pub fn options_from(settings: Settings?, hidden: Items = []) -> Options {
  hidden_fields = texts_of(hidden)
  chosen = settings else return Options { sensitive_fields: ["role"], hidden_fields }
  Options {
    sensitive_fields: chosen.sensitive_fields.map(field => field.name),
    hidden_fields,
    edit_gap: chosen.edit_gap.length,
    session_gap: chosen.session_gap.length,
    bulk_gap: chosen.bulk_gap.length,
    batch_gap: chosen.batch_gap.length,
    stretch_gap: chosen.stretch_gap.length,
    bulk_min_records: chosen.bulk_min_records + 1,
    batch_min_records: chosen.batch_min_records + 1,
  }
}

// Items for either list of fields, which between them match each field, both and neither.
pub table Item | text: Str | matched: List<Field> {
  title        | "title"   | [:title]
  role         | "role"    | [:role]
  ending_title | "*title"  | [:title]
  ending_ole   | "*ole"    | [:role]
  ending_le    | "*le"     | [:title, :role]
  everything   | "*"       | [:title, :role]
  just_le      | "le"      | []
  ending_tit   | "*tit"    | []
  upper_case   | "*LE"     | []
  inner_star   | "t*le"    | []
}

pub type Items = List<Item> where it.size <= 3

pub data Lists { sensitive: Items, hidden: Items }

// Returns the items as a caller would list them.
fn texts_of(items: Items) -> List<Text> { items.map(item => item.text) }

pub fn matched_by(items: Items) -> List<Text> {
  items.flat_map(item => item.matched).map(field => field.name)
}

type App { now: Moment, values: Map<(Text, Text), Text?> = Map(), log: List<Change> = [] }

fn App.set(edit self, author: Author, record: Str, field: Str, new_value: Text?) {
  old_value = replace(edit @values.get_or_insert((record, field), none), new_value)
  @log.push(Change {
    author: author.name,
    time: @now,
    record,
    field,
    old_value,
    new_value,
    id: "{@log.size}",
  })
}

fn text_of(value: Value?) -> Text? { (try value).text }

// Returns the log in order of time.
pub fn log_from(steps: [Step]) -> List<Change> {
  var app = App { now: Moment.epoch() }
  for step in steps {
    match step {
      :set(author, record, field, value) => app.set(author, record.name, field.name, text_of(value))
      :set_everywhere(author, field, value) => for record in Record.all {
        app.set(author, record.name, field.name, text_of(value))
      }
      :undo(author, count) => for change in app.log.last_items(count).reversed() {
        app.set(author, change.record, change.field, change.old_value)
      }
      :set_without_logging(record, field, value) =>
        app.values[(record.name, field.name)] = text_of(value)
      :wait(pause) => app.now += pause.length
    }
  }

  app.log
}

// The order in which a caller passes a log. The numbers are seeds.
pub type Order = oldest_first | newest_first | shuffled_keeping_ties(u8) | shuffled(u8)

// Only a plain shuffle reorders changes that have the same time, and so tells another story.
pub fn in_order(log: [Change], order: Order) -> List<Change> {
  match order {
    :oldest_first => log
    :newest_first => log.sorted_by(change => -change.time.micros())
    :shuffled(seed) => shuffled(log, seed)
    :shuffled_keeping_ties(seed) => {
      var left = copy log
      shuffled(log, seed).map(slot => {
        left.remove(left.find_where(change => change.time == slot.time) else panic("one is left"))
      })
    }
  }
}

fn shuffled(log: [Change], seed: u8) -> List<Change> {
  var changes = copy log, rng = random.new(seed)
  rng.shuffle(edit changes)
  changes
}
