// The command line.
import cli
import time
import ./crawl { Passes, Plan }
import ./messages { MessageLength }
import ./saved { Fingerprint, Run }
import ./search { Limits, TwoOrMore }
import ./windows { Field, Span, Values }

// Exports every customer from a service that caps its search results.
pub data Options {
  folder: cli.File,            // a new folder, for customers.jsonl and account.json
  resume: cli.File?,           // go on from the export in this folder, which is left as it is
  since: Boundary?,            // only those created at or after this date or time
  until: Boundary?,            // only those created before it (default: the start of the run)
  split_by: List<SplitBy>,     // divide a crowded instant by NAME:LOW..HIGH or NAME:A,B,C
  cap: TwoOrMore?,             // the most matches that one search returns, by default 1000 or OLD's
  page_size: TwoOrMore = 100,  // how many records to ask for at a time
  passes: Passes = 5,          // the most times to go over windows that don't match their counts
  // the most characters of the service's message to show in an error, or 0 for none
  message_length: MessageLength = messages.default_length,
}
  where has_no_repeats(split_by.map(choice => choice.field.name)), "--split-by names a field twice",
    resume is none or since is none, "--since can't be given with --resume, which keeps its dates",
    resume is none or until is none, "--until can't be given with --resume, which keeps its dates"

pub Options is cli.Cli {
  folder as "FOLDER",
  resume as "--resume OLD",
  since as "--since TIME",
  until as "--until TIME",
  split_by as "--split-by FIELD"
}

const default_cap = 1000

// Some systems give this time, the start of the year 1, to a record whose date was never set.
const earliest_seconds = -62_135_596_800

// A first run's dates, or none if they're out of order. By default they end before the current
// second, so that new signups don't keep changing the counts.
pub fn Options.dates(self, now: Moment) -> Span? {
  first = @since?.seconds else earliest_seconds
  end = @until?.seconds else now.seconds()
  if first < end { Span { first, last: end - 1 } } else { none }
}

pub fn Options.fields(self) -> List<Field> { @split_by.map(choice => choice.field) }

pub fn Options.first_run(self, dates: Span, address: Str) -> Run {
  Run {
    address: Fingerprint.of(address),
    dates,
    is_for_everyone: @since is none and @until is none,
    cap: @cap else default_cap,
    fields: @fields(),
  }
}

pub fn Options.plan(self, run: Run) -> Plan {
  Plan {
    fields: run.fields,
    limits: Limits { cap: run.cap, page_size: @page_size },
    passes: @passes,
  }
}

// A Unix time, from a date in UTC or an RFC 3339 time.
pub data Boundary { seconds: Int }

pub Boundary is Shown {
  fn text(self) -> Text { "{Moment.from_seconds(@seconds)}" }
}

pub Boundary is FromText {
  misfit = "must be a date or a time in whole seconds, such as 2026-05-01 or 2026-05-01T09:30:00Z"

  fn read(text: Str) -> Boundary? {
    moment = try (time.Date.parse(text)?.start_of_day() else time.parse(text))
    if moment == moment.round_down(1s) { Boundary { seconds: moment.seconds() } } else { none }
  }
}

pub data SplitBy { field: Field }

pub SplitBy is Shown {
  fn text(self) -> Text { @field.filter(@field.positions()) }
}

pub SplitBy is FromText {
  misfit = "must be like score:0..100, or like plan:free,team with no value repeated"

  fn read(text: Str) -> SplitBy? {
    (name, values) = text.cut(':')
    if name.is_empty() or text.has(';') { return none }  // A semicolon separates two filters.
    SplitBy { field: Field { name, values: try read_values(try values) } }
  }
}

fn read_values(text: Str) -> Values? {
  if text.cut_text("..") is (low, some(high)) {
    first = try low.to_int()
    last = try high.to_int()
    return if first <= last { :numbers(Span { first, last }) } else { none }
  }

  choices: List<Text> = text.split(',').map(choice => "{choice}")
  if choices.has("") or not has_no_repeats(choices) { none } else { :listed(choices) }
}

fn has_no_repeats(names: [Text]) -> Bool { Set.of(names).size == names.size }
