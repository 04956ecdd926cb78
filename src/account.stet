// The account of what each window covered, which is saved beside the export.
import json { Json }
import time { Timestamp }
import ./census { Census }
import ./coverage { Coverage, Status }
import ./search { Flaw }
import ./windows { Field, Window }

// `windows` starts with the whole search, and has each window before its pieces.
// `records_before_year_1` is only there if a run for everyone found some.
pub data Account {
  complete: Bool,
  records: Size,
  records_reused: Size,
  records_outside_dates: Size,
  records_without_dates: Size,
  records_before_year_1: Size?,
  cap: Int,
  windows: List<Entry>,
}

// The window has those created from `since` up to, but not including, `until`. `error` says why
// records were left out of it, and why its search failed. `can_be_split` is only for the summary.
pub data Entry {
  number: Size,
  piece_of: Size?,
  since: Timestamp,
  until: Timestamp,
  filters: List<Text>,
  server_count: Size?,
  distinct_records: Size,
  was_split: Bool,
  status: Status,
  error: Text?,
  can_be_split: Bool = false,
}

pub Account is Json
pub Entry is Json { skip can_be_split }

pub fn Account.new(whole: Coverage, fields: [Field], cap: Int, others: Census) -> Account {
  claim result.complete
    == (whole.is_accounted_for(cap)
      and if others.is_for_everyone {
        others.without_dates == 0 and others.too_early == 0
      } else {
        true
      })

  claim result.records_outside_dates == others.outside_dates
  claim result.records_without_dates == others.without_dates

  // Nobody is told "complete" about an export that's shorter or longer than the server's count.
  claim result.records == whole.records().size
  claim if result.complete { whole.count == result.records }

  claim if result.complete {
    every entry in result.windows { entry.status is :complete }
  }

  claim every entry in result.windows { entry.is_honest(cap) }

  // Every window is listed, once and in order, and nothing else is.
  claim lists(result.windows, 0, whole.outline(), fields, cap)
  claim result.windows[0].piece_of is none and names_parents(result.windows, 0, whole.outline())

  var entries = List<Entry>()
  add_entries(edit entries, whole, none, fields, cap)

  misses_others = others.is_for_everyone and (others.without_dates > 0 or others.too_early > 0)
  Account {
    complete: whole.is_complete(cap) and not misses_others,
    records: whole.distinct,
    records_reused: whole.records().count((_, record) => record.is_reused),
    records_outside_dates: others.outside_dates,
    records_without_dates: others.without_dates,
    records_before_year_1: if others.too_early > 0 { others.too_early } else { none },
    cap,
    windows: entries,
  }
}

// A window that's listed as complete matches its count, and was split if it reached the cap.
spec fn Entry.is_honest(self, cap: Int) -> Bool {
  @status is not :complete
    or (@server_count == @distinct_records and (@was_split or @distinct_records < cap))
}

// From `start` on, the entries are those of these windows.
spec fn lists(
  entries: [Entry],
  start: Int,
  windows: [Coverage],
  fields: [Field],
  cap: Int,
) -> Bool {
  start >= 0 and entries.size == start + windows.size and every at, found in windows {
    entries[start + at].number == start + at + 1
      and entries[start + at].describes(found, fields, cap)
  }
}

// After the first of those, each names an earlier one that it's a piece of.
spec fn names_parents(entries: [Entry], start: Int, windows: [Coverage]) -> Bool {
  start >= 0 and entries.size == start + windows.size and every at in 1..windows.size {
    entries[start + at].piece_of is some(parent)
      and start < parent <= start + at
      and windows[parent - start - 1].has_piece(windows[at].window)
  }
}

// The entry has this window's own dates, filters, counts and verdict.
spec fn Entry.describes(self, found: Coverage, fields: [Field], cap: Int) -> Bool {
  @has_dates_of(found.window)
    and @has_filters_of(found.window, found.own_fields(fields))
    and @server_count == found.count
    and @distinct_records == found.distinct
    and @was_split == (found.source is :pieces(_))
    and (@status is :complete) == found.is_accounted_for(cap)
}

spec fn Entry.has_dates_of(self, window: Window) -> Bool {
  is_second(@since, window.span_on(0).first) and is_second(@until, window.span_on(0).last + 1)
}

// A Timestamp can only hold the years 0 to 9999, which are all that --since and --until accept.
spec fn is_second(time: Timestamp, seconds: Int) -> Bool {
  if -62_167_219_200 <= seconds <= 253_402_300_799 { time.to_parts() == (seconds, 0) } else { true }
}

spec fn Entry.has_filters_of(self, window: Window, fields: [Field]) -> Bool {
  @filters.size == window.fixed.size <= fields.size and every at in 0..@filters.size {
    if fields[at].filter(window.span_on(at + 1)) returns filter { @filters[at] == filter }
  }
}

fn add_entries(
  edit entries: List<Entry>,
  found: Coverage,
  piece_of: Size?,
  fields: [Field],
  cap: Int,
) {
  claim if every entry in old entries { entry.is_honest(cap) } {
    every entry in entries { entry.is_honest(cap) }
  }

  claim if found.is_accounted_for(cap)
      and every entry in old entries { entry.status is :complete } {
    every entry in entries { entry.status is :complete }
  }

  claim (old entries).is_prefix_of(entries)
  claim lists(entries, old entries.size, found.outline(), fields, cap)
  claim names_parents(entries, old entries.size, found.outline())
  claim entries[old entries.size].piece_of == piece_of

  number = entries.size + 1
  created = found.window.spans()[0]
  entries.push(Entry {
    number,
    piece_of,
    since: timestamp(created.first),
    until: timestamp(created.last + 1),
    filters: filters(found.window, found.own_fields(fields)),
    server_count: found.count,
    distinct_records: found.distinct,
    was_split: found.source is :pieces(_),
    status: found.status(cap),
    error: what_went_wrong(found),
    can_be_split: can_be_split(found, fields),
  })

  if found.source is :pieces(pieces) {
    for at, piece in pieces {
      spec listed = [found] + pieces[..at].flat_map(done => done.outline())

      invariant (old entries).is_prefix_of(entries)
      invariant lists(entries, old entries.size, listed, fields, cap)
      invariant names_parents(entries, old entries.size, listed)
      invariant entries[old entries.size].piece_of == piece_of

      add_entries(edit entries, piece, number, fields, cap)
    }
  }
}

// A piece of an instant may be in terms of an earlier run's fields, and this run may have more.
fn can_be_split(found: Coverage, fields: [Field]) -> Bool {
  not found.window.pieces(found.own_fields(fields)).is_empty()
    or not found.window.pieces(fields).is_empty()
}

fn what_went_wrong(found: Coverage) -> Text? {
  var reasons = Flaw.all.filter(flaw => found.left_out.has(flaw)).map(flaw => "{flaw.explanation}")
  if found.error is some(reason) { reasons.push(reason) }
  if reasons.is_empty() { none } else { reasons.join("; ") }
}

fn timestamp(seconds: Int) -> Timestamp { Timestamp.of(Moment.from_seconds(seconds)) }

fn filters(window: Window, fields: [Field]) -> List<Text> {
  spans = window.spans()
  List.filled_by(window.fixed.size, at => fields[at].filter(spans[at + 1]))
}

// The verdict, a line for each window that's at fault, and those who are in no window.
pub fn Account.summary(self, was_resumed: Bool = false, was_interrupted: Bool = false) -> Text {
  verdict = if @complete { "Complete" } else { "INCOMPLETE" }
  var lines = "{verdict}: exported {@records.with_noun("record", "records")}.\n"
  if was_resumed {
    reused = @records_reused.with_noun("record was", "records were")
    lines.add("{reused} reused from the earlier export.\n")
  }

  if was_interrupted {
    lines.add("The run was interrupted. To go on from it, use --resume.\n")
  }

  for entry in @windows {
    is_at_fault = entry.error is not none or entry.status is not :complete | :incomplete_pieces
    if is_at_fault { lines.add("{entry.problem()}\n") }
  }

  if @records_without_dates > 0 {
    undated = @records_without_dates.with_noun("record has", "records have")
    lines.add("{undated} no creation time, and can't be exported.\n")
  }

  if @records_outside_dates > 0 {
    outside = @records_outside_dates.with_noun("other record", "other records")
    lines.add("The service also has {outside}, outside the dates that were searched.\n")
  }

  if @records_before_year_1 is some(count) {
    early = count.with_noun("is", "are")
    lines.add("Of those, {early} dated before the year 1, so this isn't everyone.\n")
  }

  lines
}

const not_split_yet = "it reaches the cap, and hasn't been split yet"

fn Entry.problem(self) -> Text {
  var line = "Window {@number} ({@since} to {@until}"
  for filter in @filters { line.add(", {filter}") }
  is_not_split_yet = @status is :capped and @can_be_split
  line.add("): {if is_not_split_yet { not_split_yet } else { @status.explanation }}")
  if @server_count is some(count) { line.add(" ({@distinct_records} of {count})") }
  if @error is some(reason) { line.add(": {reason}") }
  line
}
