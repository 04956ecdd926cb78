// The account of what each window covered, which is saved beside the export.
import json { Json }
import time { Timestamp }
import ./coverage { Coverage, Status }
import ./windows { Field, Window }

// `windows` starts with the whole search, and has each window before its pieces.
pub data Account {
  complete: Bool,
  records: Size,
  records_outside_dates: Size,
  cap: Int,
  windows: List<Entry>,
}

// The window has those created from `since` up to, but not including, `until`.
pub data Entry {
  number: Size,
  piece_of: Size?,
  since: Timestamp,
  until: Timestamp,
  filters: List<Text>,
  server_count: Size?,
  distinct_records: Size,
  was_split: Bool,
  status: Status,
  error: Text?,
}

pub Account is Json

pub fn Account.new(
  whole: Coverage,
  fields: [Field],
  cap: Int,
  records_outside_dates: Size,
) -> Account {
  claim result.complete == whole.is_accounted_for(cap)

  // Nobody is told "complete" about an export that's shorter or longer than the server's count.
  claim result.records == whole.source.records().size
  claim if result.complete { whole.count == result.records }

  claim if result.complete {
    every entry in result.windows { entry.status is :complete }
  }

  claim every entry in result.windows { entry.is_honest(cap) }

  var entries = List<Entry>()
  add_entries(edit entries, whole, none, fields, cap)
  Account {
    complete: whole.is_complete(cap),
    records: whole.distinct,
    records_outside_dates,
    cap,
    windows: entries,
  }
}

// A window that's listed as complete matches its count, and was split if it reached the cap.
spec fn Entry.is_honest(self, cap: Int) -> Bool {
  @status is not :complete
    or (@server_count == @distinct_records and (@was_split or @distinct_records < cap))
}

fn add_entries(
  edit entries: List<Entry>,
  found: Coverage,
  piece_of: Size?,
  fields: [Field],
  cap: Int,
) {
  claim if every entry in old entries { entry.is_honest(cap) } {
    every entry in entries { entry.is_honest(cap) }
  }

  claim if found.is_accounted_for(cap)
      and every entry in old entries { entry.status is :complete } {
    every entry in entries { entry.status is :complete }
  }

  number = entries.size + 1
  created = found.window.spans()[0]
  entries.push(Entry {
    number,
    piece_of,
    since: timestamp(created.first),
    until: timestamp(created.last + 1),
    filters: filters(found.window, fields),
    server_count: found.count,
    distinct_records: found.distinct,
    was_split: found.source is :pieces(_),
    status: found.status(cap),
    error: if found.source is :failure(reason) { reason } else { none },
  })

  if found.source is :pieces(pieces) {
    for piece in pieces { add_entries(edit entries, piece, number, fields, cap) }
  }
}

fn timestamp(seconds: Int) -> Timestamp { Timestamp.of(Moment.from_seconds(seconds)) }

fn filters(window: Window, fields: [Field]) -> List<Text> {
  spans = window.spans()
  List.filled_by(window.fixed.size, at => fields[at].filter(spans[at + 1]))
}

// The verdict, and a line for each window that's at fault.
pub fn Account.summary(self) -> Text {
  verdict = if @complete { "Complete" } else { "INCOMPLETE" }
  var lines = "{verdict}: exported {@records.with_noun("record", "records")}.\n"
  for entry in @windows {
    if entry.status is not :complete | :incomplete_pieces { lines.add("{entry.problem()}\n") }
  }

  if @records_outside_dates > 0 {
    outside = @records_outside_dates.with_noun("other record", "other records")
    lines.add("The service also has {outside}, outside the dates that were searched.\n")
  }

  lines
}

fn Entry.problem(self) -> Text {
  var line = "Window {@number} ({@since} to {@until}"
  for filter in @filters { line.add(", {filter}") }
  line.add("): {@status.explanation}")
  if @server_count is some(count) { line.add(" ({@distinct_records} of {count})") }
  if @error is some(reason) { line.add(": {reason}") }
  line
}
