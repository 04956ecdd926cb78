// Keeps the customers who were read before, and whom a later reading didn't find.
part of coverage

// Adds records that were read elsewhere to a window that wasn't split. Its own take precedence.
pub fn Coverage.with_records(take self, take records: Records) -> Coverage {
  claim if @source is :pages(_) {
    every id: Text {
      result.source.has(id) == (@source.has(id) or records.has(id))
    }
  }

  :pages(own) = @source else return self
  for id, record in own { records[id] = record }

  source = Source.pages(records)
  distinct = source.gathered(@carried).size
  Coverage { ..self, source, distinct }
}

// Notes those of these customers whom a piece of an instant doesn't have.
pub fn Coverage.setting_aside(take self, take sent: Records) -> Coverage {
  held = @records()
  sent.retain((id, _) => not held.has(id))
  Coverage { ..self, set_aside: sent }
}

// An instant keeps everyone whom its pieces set aside, unless all of it was read in full.
pub fn Coverage.keeping_set_aside(take self, cap: Int) -> Coverage {
  claim result.window == @window and result.count == @count
  claim every fields: List<Field> {
    if @is_well_divided(fields) { result.is_well_divided(fields) }
  }

  var missed = Records()
  @add_set_aside(edit missed)
  if missed.is_empty() { return self }

  held = @records()
  missed.retain((id, _) => not held.has(id))
  @carry(missed, cap)
  self
}

// A split window set aside those on its own pages, which are newer than what its pieces were given.
fn Coverage.add_set_aside(self, edit all: Records) {
  if @source is :pieces(pieces) {
    for piece in pieces { piece.add_set_aside(edit all) }
  }

  for id, record in @set_aside { all[id] = record }
}

// What's kept of two readings of a window: the later if it's fully read, and otherwise a mixture.
pub fn combine(earlier: Coverage, take later: Coverage, cap: Int) -> Coverage {
  claim result.window == later.window and result.count == later.count
  claim every fields: List<Field> {
    if later.is_well_divided(fields) { result.is_well_divided(fields) }
  }

  // Nobody is lost, unless a window that has their creation time was read in full without them.
  claim every id: Text {
    if later.has(id) { result.has(id) }
  }

  claim every id, record in earlier.records() {
    result.has(id) or later.is_fully_read_at(record.created, cap)
  }

  // A mixture is never complete.
  claim if result.is_accounted_for(cap) {
    every id: Text { result.has(id) == later.has(id) }
  }

  if later.is_fully_read(cap) {
    if later.window.is_piece_of_instant() { later.set_aside = earlier.records_not_in(later) }
    return later
  }

  read_later = later.distinct
  missed = earlier.records_not_in(later)
  later.carry(missed, cap)

  // A reading that missed someone, or was cut short, may have missed the bad records too.
  if later.distinct > read_later or later.has_error() {
    known = Set.of(later.flaws())
    later.left_out.extend(earlier.bad_records().filter(flaw => not known.has(flaw)))
  }

  later
}

fn Coverage.records_not_in(self, other: Coverage) -> Records {
  claim every id, record in @records() { other.has(id) or result.get(id) == record }

  others = other.records()
  var rest = Records()
  for id, record in @records() {
    if not others.has(id) { rest[id] = record }
  }

  rest
}

// Gives each customer to the smallest window of dates that has it, unless that was fully read. They
// aren't shared among an instant's pieces, since one who's missing from a piece may be in another.
fn Coverage.carry(edit self, take missed: Records, cap: Int) {
  claim @window == old @window and @count == old @count
  claim every fields: List<Field> {
    if (old self).is_well_divided(fields) { @is_well_divided(fields) }
  }

  claim every id: Text {
    if (old self).has(id) { @has(id) }
  }

  claim every id, record in missed { @has(id) or (old self).is_fully_read_at(record.created, cap) }
  claim if @is_accounted_for(cap) {
    every id: Text { @has(id) == (old self).has(id) }
  }

  if missed.is_empty() or @is_fully_read(cap) { return }

  if @window.is_halved_by_dates() and edit @source is :pieces(halves) and halves.size == 2 {
    (early, late) = divide(missed, halves[1].window.span.first)
    halves[0].carry(early, cap)
    halves[1].carry(late, cap)
    prove every id, record in old missed {
      halves[0].has(id) or halves[1].has(id) or (old self).is_fully_read_at(record.created, cap)
    }
  } else {
    for id, record in missed { @carried[id] = record }
    prove every id, _ in missed { @carried.has(id) }
  }

  @distinct = @source.gathered(@carried).size
}

// Those created before this time, and the others.
fn divide(take records: Records, time: Int) -> (Records, Records) {
  claim every id, record in records {
    if record.created < time { result.0.get(id) == record } else { result.1.get(id) == record }
  }

  var early = Records(), late = Records()
  for id, record in records {
    if record.created < time { early[id] = record } else { late[id] = record }
  }

  (early, late)
}
