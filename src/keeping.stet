// Keeps the customers who were read before, and whom a later reading didn't find.
part of coverage

// What a reading has just found. Only its Coverage outlasts the reading, or is saved.
pub data Findings { found: Coverage, loose_ends: LooseEnds = LooseEnds {} }

// What the pieces of an instant pass up to it. `set_aside` has the customers whom a piece was known
// to have, and then didn't find. `strays` are the bad records that the service put in a piece,
// though they don't show that they belong there.
pub data LooseEnds { set_aside: Records = Records(), strays: List<BadRecord> = [] }

pub fn LooseEnds.add(edit self, take more: LooseEnds) {
  for id, record in more.set_aside { @set_aside[id] = record }
  @strays.append(take more.strays)
}

// Where some of a window's customers were read before: on the first pages of the larger windows
// that it's a piece of, or in a reading of its own.
type Earlier = first_pages([Frozen<Customer>]) | reading(read Coverage)

// Decides what becomes of those who were read before, if this reading didn't find them.
fn Findings.keep(edit self, earlier: Earlier, cap: Int) {
  if earlier is :first_pages(seen) and @found.error is not none {
    // The search failed, so those pages stand in for the ones that it didn't get.
    @found.add_pages(seen)
  } else if earlier is :reading(_) and not @found.is_fully_read(cap) {
    // Only a full reading shows that someone was deleted. This one may just have missed them.
    missed = earlier.missing_from(@found)
    @found.carry(missed, cap)
  } else if @found.window.is_piece_of_instant() {
    // A piece can't tell a deletion from a move to another piece, so it leaves that to the instant.
    for id, record in earlier.missing_from(@found) { @loose_ends.set_aside[id] = record }
  }

  // Otherwise it's a window of dates, which nobody can move out of, so they're taken to be deleted.
}

// Ends a window's reading. `seen` are its customers from the first pages of larger windows.
pub fn Findings.finished(take self, seen: [Frozen<Customer>], cap: Int) -> Findings {
  claim result.found.window == @found.window and result.found.count == @found.count
  claim result.found.error == @found.error
  claim every fields: List<Field> {
    if @found.is_well_divided(fields) { result.found.is_well_divided(fields) }
  }

  // A window that was split has handed them on to its pieces.
  if @found.source is :pages(_) { @keep(:first_pages(seen), cap) }
  if not @found.window.is_instant() { return self }

  // To an instant, those whom its pieces set aside are like an earlier reading.
  set_aside = replace(edit @loose_ends, LooseEnds {}).set_aside
  if not set_aside.is_empty() {
    earlier = Coverage.new(@found.window, none, :pages(set_aside))
    @keep(:reading(earlier), cap)
  }

  self
}

// What's kept of two readings of a window: the later if it's fully read, and otherwise a mixture.
pub fn combine(earlier: Coverage, take later: Findings, cap: Int) -> Findings {
  claim result.found.window == later.found.window and result.found.count == later.found.count
  claim every fields: List<Field> {
    if later.found.is_well_divided(fields) { result.found.is_well_divided(fields) }
  }

  // Nobody is lost, unless a window that has their creation time was read in full without them.
  claim every id: Text {
    if later.found.has(id) { result.found.has(id) }
  }

  claim every id, record in earlier.records() {
    result.found.has(id) or later.found.is_fully_read_at(record.created, cap)
  }

  // A mixture is never complete.
  claim if result.found.is_accounted_for(cap) {
    every id: Text { result.found.has(id) == later.found.has(id) }
  }

  read_later = later.found.distinct
  later.keep(:reading(earlier), cap)

  // A reading that missed someone, or was cut short, may have missed the bad records too.
  if later.found.distinct > read_later or later.found.has_error() {
    known = Set.of(later.found.flaws())
    unseen = earlier.flaws().filter(flaw => flaw.is_bad_record and not known.has(flaw))
    later.found.left_out.extend(unseen)
  }

  later
}

fn Earlier.missing_from(self, found: Coverage) -> Records {
  claim if self is :reading(earlier) {
    every id, record in earlier.records() { found.has(id) or result.get(id) == record }
  }

  held = found.records()
  var missed = Records()
  match self {
    :first_pages(seen) => for customer in seen {
      if not held.has(customer.id) { missed[customer.id] = Record.of(customer) }
    }
    :reading(earlier) => for id, record in earlier.records() {
      if not held.has(id) { missed[id] = record }
    }
  }

  missed
}

// Adds customers to the pages of a window that wasn't split. Its own records take precedence.
fn Coverage.add_pages(edit self, seen: [Frozen<Customer>]) {
  claim if old @source is :pages(_) {
    every id: Text {
      @source.has(id) == ((old @source).has(id) or any customer in seen { customer.id == id })
    }
  }

  :pages(own) = @source else return
  var records = Map.of(seen, customer => (copy customer.id, Record.of(customer)))
  for id, record in own { records[id] = record }

  @source = :pages(records)
  @distinct = @source.gathered(@carried).size
}

// Gives each customer to the smallest window of dates that has it, unless that was fully read. They
// aren't shared among an instant's pieces, since one who's missing from a piece may be in another.
fn Coverage.carry(edit self, take missed: Records, cap: Int) {
  claim @window == old @window and @count == old @count
  claim every fields: List<Field> {
    if (old self).is_well_divided(fields) { @is_well_divided(fields) }
  }

  claim every id: Text {
    if (old self).has(id) { @has(id) }
  }

  claim every id, record in missed { @has(id) or (old self).is_fully_read_at(record.created, cap) }
  claim if @is_accounted_for(cap) {
    every id: Text { @has(id) == (old self).has(id) }
  }

  if missed.is_empty() or @is_fully_read(cap) { return }

  if @window.is_halved_by_dates() and edit @source is :pieces(halves) and halves.size == 2 {
    (early, late) = divide(missed, halves[1].window.span.first)
    halves[0].carry(early, cap)
    halves[1].carry(late, cap)
    prove every id, record in old missed {
      halves[0].has(id) or halves[1].has(id) or (old self).is_fully_read_at(record.created, cap)
    }
  } else {
    for id, record in missed { @carried[id] = record }
    prove every id, _ in missed { @carried.has(id) }
  }

  @distinct = @source.gathered(@carried).size
}

// Those created before this time, and the others.
fn divide(take records: Records, time: Int) -> (Records, Records) {
  claim every id, record in records {
    if record.created < time { result.0.get(id) == record } else { result.1.get(id) == record }
  }

  var early = Records(), late = Records()
  for id, record in records {
    if record.created < time { early[id] = record } else { late[id] = record }
  }

  (early, late)
}
