// What was found in each window. verdict.stet judges whether that's all of it, and keeping.stet
// keeps the customers who were read before.
part keeping, verdict

import ./errors { Purpose }
import ./search { BadRecord, Customer, Flaw, SearchFailed }
import ./windows { Field, Window }

// A record is reused if it came from an earlier export, and not from the service.
pub data Record { json: Text, created: Int, is_reused: Bool = false }

pub fn Record.of(customer: Customer) -> Record {
  created = customer.positions[0] else panic("a customer in a window has a creation time")
  Record { json: customer.json, created }
}

// Each customer's record, by its id.
pub type Records = Map<Text, Record>

// Where a window's records came from.
pub type Source = pages(Records) | pieces(List<Coverage>)

// What keeps a window from being complete, even if its records match its count.
pub data Doubts {
  was_steady: Bool = true,       // false if the records were seen to shift while they were read
  error: Text? = none,           // why a search failed, which leaves only what came before it
  left_out: List<Flaw> = [],     // a flaw for each record that was left out, and is in no piece
  carried: Records = Records(),  // those whom only an earlier reading found, which makes a mixture
}

// `count` is the server's, and is none if it gave none. Doubts explains the four fields that it
// shares. If an instant was divided by other fields than the run's, it and its pieces have
// `old_fields`.
pub type Coverage {
  pub readonly window: Window,
  pub readonly count: Size?,
  pub readonly source: Source,
  pub readonly was_steady: Bool,
  pub readonly error: Text?,
  pub readonly left_out: List<Flaw>,
  pub readonly carried: Records,
  pub readonly old_fields: List<Field>? = none,
  pub readonly distinct: Size,
}
  claim @distinct == @source.gathered(@carried).size

pub fn Coverage.new(
  take window: Window,
  count: Size?,
  take source: Source,
  take doubts: Doubts = Doubts {},
) -> Coverage {
  claim result.window == window and result.count == count and identical(result.source, source)
  claim result.was_steady == doubts.was_steady and result.error == doubts.error
  claim result.left_out == doubts.left_out and identical(result.carried, doubts.carried)
  claim result.old_fields is none
  claim if source is :pages(records) and doubts.carried.is_empty() {
    result.distinct == records.size
  }

  Doubts { was_steady, error, left_out, carried } = take doubts
  distinct = source.gathered(carried).size
  Coverage { window, count, source, was_steady, error, left_out, carried, distinct }
}

pub fn Coverage.with_old_fields(take self, take old_fields: List<Field>?) -> Coverage {
  claim result.old_fields == old_fields

  Coverage { ..self, old_fields }
}

// The same records, against a newer count. If that has changed, they're out of date.
pub fn Coverage.recounted(take self, count: Size) -> Coverage {
  claim result.count == count
  claim if @count != count { not result.was_steady }

  was_steady = @was_steady and @count == count
  Coverage { ..self, count, was_steady }
}

// The same records, after a search for the window has failed.
pub fn Coverage.failed(take self, failure: SearchFailed, purpose: Purpose = :needed) -> Coverage {
  error = errors.kept(@error, failure, purpose)
  Coverage { ..self, error }
}

// Changes the wording of each error in the window and its pieces.
pub fn Coverage.reword_errors(edit self, reworded: fn(Str) -> Text) {
  claim @window == old @window and @count == old @count
  claim (@error is none) == (old @error is none)
  claim every fields: List<Field> {
    if (old self).is_well_divided(fields) { @is_well_divided(fields) }
  }

  if not @has_error() { return }

  if @error is some(reason) { @error = reworded(reason) }
  if edit @source is :pieces(pieces) {
    for edit piece in pieces { piece.reword_errors(reworded) }
  }

  @distinct = @source.gathered(@carried).size
}

pub fn Coverage.into_pieces(take self) -> List<Coverage> {
  match take @source {
    :pieces(pieces) => pieces
    :pages(_) => []
  }
}

// What was found in one of the window's pieces. One that's in terms of other fields isn't the same
// piece, even if it has the same positions.
pub fn Coverage.piece(self, window: Window) -> read Coverage? {
  :pieces(pieces) = @source else return none
  if @old_fields is none { pieces.first_where(piece => piece.window == window) } else { none }
}

// This window, and then each of its pieces with their own pieces.
pub spec fn Coverage.outline(self) -> [Coverage] {
  claim result.size > 0 and identical(result[0], self)

  match @source {
    :pieces(pieces) => [self] + pieces.flat_map(piece => piece.outline())
    :pages(_) => [self]
  }
}

pub spec fn Coverage.has_piece(self, window: Window) -> Bool {
  @source is :pieces(pieces) and any piece in pieces { piece.window == window }
}

// Whether the window, or any of its pieces, read this customer or carries them.
pub spec fn Coverage.has(self, id: Text) -> Bool { @carried.has(id) or @source.has(id) }

pub spec fn Source.has(self, id: Text) -> Bool {
  match self {
    :pages(records) => records.has(id)
    :pieces(pieces) => any piece in pieces { piece.carried.has(id) or piece.source.has(id) }
  }
}

// Whether the window, or any of its pieces, read or carries this record for this customer.
pub spec fn Coverage.has_record(self, id: Text, record: Record) -> Bool {
  @carried.get(id) == record or @source.has_record(id, record)
}

spec fn Source.has_record(self, id: Text, record: Record) -> Bool {
  match self {
    :pages(records) => records.get(id) == record
    :pieces(pieces) => any piece in pieces {
      piece.carried.get(id) == record or piece.source.has_record(id, record)
    }
  }
}

// Every record in the window or its pieces, by id. One that was read twice is there once.
pub fn Coverage.records(self) -> Map<Str, read Record> {
  // No customer who was read is dropped, and none is made up.
  claim every id: Text { result.has(id) == @has(id) }

  // Each has a record that was read for that customer.
  claim every id, record in result { @has_record(id, record) }

  claim result.size == @distinct

  @source.gathered(@carried)
}

// Coverage's claim calls this, so it can't have claims of its own that look inside a Coverage.
fn Source.gathered(self, carried: Records) -> Map<Str, read Record> {
  var all = Map<Str, read Record>()
  @add_records(carried, edit all)
  all
}

fn Source.add_records(self, carried: Records, edit all: Map<Str, read Record>) {
  from self, carried

  claim every id: Text {
    all.has(id) == ((old all).has(id) or carried.has(id) or @has(id))
  }

  claim every id, record in all {
    (old all).get(id) == record or carried.get(id) == record or @has_record(id, record)
  }

  claim if self is :pages(records) and carried.is_empty() and (old all).is_empty() {
    all.size == records.size
  }

  add_newest(carried, edit all)
  match self {
    :pages(records) => add_newest(records, edit all)
    :pieces(pieces) => for piece in pieces { piece.source.add_records(piece.carried, edit all) }
  }
}

// If a customer is in two windows, what was read in this run wins over what was reused.
fn add_newest(records: Records, edit all: Map<Str, read Record>) {
  from records

  for id, record in records {
    if record.is_reused { _ = all.get_or_insert(id, record) } else { all[id] = record }
  }
}

// The flaw of each record that was left out of the window and its pieces.
pub fn Coverage.flaws(self) -> List<Flaw> {
  match @source {
    :pages(_) => @left_out
    :pieces(pieces) => @left_out + pieces.flat_map(piece => piece.flaws())
  }
}

fn Coverage.bad_record_count(self) -> Size { @flaws().count(flaw => flaw.is_bad_record) }

// The fields that the window's filters and pieces are in terms of, in a run that has `fields`.
pub fn Coverage.own_fields(self, fields: [Field]) -> [Field] {
  if @old_fields is some(others) { others } else { fields }
}

fn Coverage.has_error(self) -> Bool {
  @error is not none or (@source is :pieces(pieces) and pieces.any(piece => piece.has_error()))
}

pub fn Coverage.has_old_fields(self) -> Bool {
  @old_fields is not none
    or (@source is :pieces(pieces) and pieces.any(piece => piece.has_old_fields()))
}

// Wherever a window was split, its pieces share out its customers.
pub spec fn Coverage.is_well_divided(self, fields: [Field]) -> Bool {
  match @source {
    :pieces(pieces) => @window.is_divided_into(
      pieces.map(piece => piece.window),
      @own_fields(fields),
    ) and every piece in pieces { piece.is_well_divided(fields) }
    :pages(_) => true
  }
}

// How many of the windows that weren't split have this customer.
pub spec fn Coverage.unsplit_windows_with(self, positions: [Int]) -> Int {
  match @source {
    :pieces(pieces) => pieces.sum(piece => piece.unsplit_windows_with(positions))
    :pages(_) => if @window.contains(positions) { 1 } else { 0 }
  }
}

// However deep the splitting goes, no customer falls between two windows, or is in both.
pub proof fn nobody_falls_between(found: Coverage, fields: [Field], positions: List<Int>) {
  require found.is_well_divided(fields), not found.has_old_fields()
  require windows.has_given_values(positions, fields)
  claim found.unsplit_windows_with(positions)
    == if found.window.contains(positions) { 1 } else { 0 }

  if found.source is :pieces(pieces) {
    prove every piece in pieces {
      piece.unsplit_windows_with(positions) == if piece.window.contains(positions) { 1 } else { 0 }
    } by {
      nobody_falls_between(piece, fields, positions)
    }
  }
}
