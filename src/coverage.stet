// What was found in each window, and whether that's all of it.
import ./search { Flaw }
import ./windows { Field, Window }

// Each customer's JSON, by its id.
pub type Records = Map<Text, Text>

// Where a window's records came from.
pub type Source = pages(Records) | pieces(List<Coverage>)

// `count` is the server's, and is none if it gave none. `was_steady` is false if the records were
// seen to shift while they were read, in which case a matching count may be a coincidence. `error`
// says why a search for this window failed, and the rest is then what came before that. `left_out`
// has the flaw of each bad record that was seen in this window, and in none of its pieces.
pub type Coverage {
  pub readonly window: Window,
  pub readonly count: Size?,
  pub readonly source: Source,
  pub readonly was_steady: Bool,
  pub readonly error: Text?,
  pub readonly left_out: List<Flaw>,
  pub readonly distinct: Size,
}
  claim @distinct == @source.gathered().size

pub fn Coverage.new(
  take window: Window,
  count: Size?,
  take source: Source,
  was_steady: Bool = true,
  take error: Text? = none,
  take left_out: List<Flaw> = [],
) -> Coverage {
  claim result.window == window and result.count == count and result.was_steady == was_steady
  claim identical(result.source, source) and result.error == error and result.left_out == left_out
  claim if source is :pages(records) { result.distinct == records.size }

  distinct = source.records().size
  Coverage { window, count, source, was_steady, error, left_out, distinct }
}

// The same records, against a newer count. If that has changed, they're out of date.
pub fn Coverage.recounted(take self, count: Size) -> Coverage {
  claim result.count == count
  claim if @count != count { not result.was_steady }

  was_steady = @was_steady and @count == count
  Coverage { ..self, count, was_steady }
}

// Adds records that were read elsewhere to a window that wasn't split. Its own take precedence.
pub fn Coverage.with_records(take self, take records: Records) -> Coverage {
  claim if @source is :pages(_) {
    every id: Text {
      result.source.has(id) == (@source.has(id) or records.has(id))
    }
  }

  :pages(own) = @source else return self
  for id, record in own { records[id] = record }

  source = Source.pages(records)
  distinct = source.records().size
  Coverage { ..self, source, distinct }
}

pub fn Coverage.into_pieces(take self) -> List<Coverage> {
  match take @source {
    :pieces(pieces) => pieces
    :pages(_) => []
  }
}

// This window, and then each of its pieces with their own pieces.
pub spec fn Coverage.outline(self) -> [Coverage] {
  claim result.size > 0 and identical(result[0], self)

  match @source {
    :pieces(pieces) => [self] + pieces.flat_map(piece => piece.outline())
    :pages(_) => [self]
  }
}

pub spec fn Coverage.has_piece(self, window: Window) -> Bool {
  @source is :pieces(pieces) and any piece in pieces { piece.window == window }
}

// Whether any page in the window, or in its pieces, had this customer.
pub spec fn Source.has(self, id: Text) -> Bool {
  match self {
    :pages(records) => records.has(id)
    :pieces(pieces) => any piece in pieces { piece.source.has(id) }
  }
}

// Whether any page in the window, or in its pieces, had this record for this customer.
pub spec fn Source.has_record(self, id: Text, record: Text) -> Bool {
  match self {
    :pages(records) => records.get(id) == record
    :pieces(pieces) => any piece in pieces { piece.source.has_record(id, record) }
  }
}

// Every record in the window or its pieces, by id. One that was read twice is there once.
pub fn Source.records(self) -> Map<Str, Str> {
  // No customer who was read is dropped, and none is made up.
  claim every id: Text { result.has(id) == @has(id) }

  // Each has a record that was read for that customer.
  claim every id, record in result { @has_record(id, record) }

  claim identical(result, @gathered())

  @gathered()
}

// Coverage's claim calls this, so it can't have claims of its own that look inside a Coverage.
fn Source.gathered(self) -> Map<Str, Str> {
  var all = Map<Str, Str>()
  @add_records(edit all)
  all
}

fn Source.add_records(self, edit all: Map<Str, Str>) {
  from self

  claim every id: Text { all.has(id) == ((old all).has(id) or @has(id)) }
  claim every id, record in all { (old all).get(id) == record or @has_record(id, record) }
  claim if self is :pages(records) and (old all).is_empty() { all.size == records.size }

  match self {
    :pages(records) => for id, record in records { all[id] = record }
    :pieces(pieces) => for piece in pieces { piece.source.add_records(edit all) }
  }
}

pub table Status    | explanation: Str {
  complete          | "its records match the server's count"
  capped            | "it reaches the cap, and can't be split any further"
  shifted           | "its records kept changing while they were read"
  miscounted        | "its pages don't match the server's count"
  does_not_add_up   | "its pieces don't add up to the server's count"
  incomplete_pieces | "some of its pieces are incomplete"
  failed            | "its search failed"
}

// The rule for calling a window complete, in the spec's words.
pub spec fn Coverage.is_accounted_for(self, cap: Int) -> Bool {
  @count is some(count)
    and @distinct == count
    and @was_steady
    and @error is none
    and @left_out.is_empty()
    and match @source {
      :pages(_) => count < cap
      :pieces(pieces) => every piece in pieces { piece.is_accounted_for(cap) }
    }
}

pub fn Coverage.status(self, cap: Int) -> Status {
  claim (result is :complete) == @is_accounted_for(cap)

  if @error is not none { return :failed }

  count = @count else return :failed
  matches_count = @distinct == count and @left_out.is_empty()
  match @source {
    :pages(_) if count >= cap => :capped
    :pages(_) if not @was_steady => :shifted
    :pages(_) if not matches_count => :miscounted
    :pages(_) => :complete
    :pieces(pieces) => {
      for piece in pieces {
        if piece.status(cap) is not :complete { return :incomplete_pieces }
      }

      if not @was_steady {
        :shifted
      } else if not matches_count {
        :does_not_add_up
      } else {
        :complete
      }
    }
  }
}

pub fn Coverage.is_complete(self, cap: Int) -> Bool { @status(cap) is :complete }

// Whether the window is complete but for its bad records, so that no other reading could add to it.
pub fn Coverage.is_fully_read(self, cap: Int) -> Bool {
  count = @count else return false
  if @error is not none or not @was_steady or @distinct + @bad_records() != count { return false }

  match @source {
    :pages(_) => count < cap
    :pieces(pieces) => pieces.all(piece => piece.is_fully_read(cap))
  }
}

// How many records were left out of the window and its pieces.
pub fn Coverage.bad_records(self) -> Int {
  match @source {
    :pages(_) => @left_out.size
    :pieces(pieces) => @left_out.size + pieces.sum(piece => piece.bad_records())
  }
}

// Wherever a window was split, its pieces share out its customers.
pub spec fn Coverage.is_well_divided(self, fields: [Field]) -> Bool {
  match @source {
    :pieces(pieces) => @window.is_divided_into(pieces.map(piece => piece.window), fields)
      and every piece in pieces { piece.is_well_divided(fields) }
    :pages(_) => true
  }
}

// How many of the windows that weren't split have this customer.
pub spec fn Coverage.unsplit_windows_with(self, positions: [Int]) -> Int {
  match @source {
    :pieces(pieces) => pieces.sum(piece => piece.unsplit_windows_with(positions))
    :pages(_) => if @window.contains(positions) { 1 } else { 0 }
  }
}

// However deep the splitting goes, no customer falls between two windows, or is in both.
pub proof fn nobody_falls_between(found: Coverage, fields: [Field], positions: List<Int>) {
  require found.is_well_divided(fields), windows.has_given_values(positions, fields)
  claim found.unsplit_windows_with(positions)
    == if found.window.contains(positions) { 1 } else { 0 }

  if found.source is :pieces(pieces) {
    prove every piece in pieces {
      piece.unsplit_windows_with(positions) == if piece.window.contains(positions) { 1 } else { 0 }
    } by {
      nobody_falls_between(piece, fields, positions)
    }
  }
}
