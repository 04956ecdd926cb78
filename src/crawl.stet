// Decides which windows to search, until they cover every customer.
import tasks
import ./coverage { Coverage, Doubts, Findings, LooseEnds, Records }
import ./errors
import ./paging
import ./search { BadRecord, Customer, Flaw, Limits, Page, Search, SearchFailed }
import ./windows { Field, Window }

pub type Passes = Int where it >= 1

// The first pass reads everything, and each later one goes back over what didn't match.
pub data Plan { fields: List<Field>, limits: Limits, passes: Passes }

// Gives a burst of changes, or a lagging search index, time to settle.
const pause_between_passes = 2s

pub fn cover(window: Window, plan: Plan) -> Coverage {
  // After any number of passes, the pieces that are kept are those of their windows.
  claim result.window == window and result.is_well_divided(plan.fields)

  // A window is only ever judged against a count that the service gave for that window.
  claim before Coverage.new(judged, count, _, _) {
    if count is some(number) { search.gave_count(judged, number) }
  }

  claim before Coverage.recounted(earlier, count) { search.gave_count(earlier.window, count) }

  // The records that a window starts with are its own first page.
  claim before paging.read(paged, first, _) {
    any Search.page(asked, offset, _) returned :found(page) {
      asked == paged and offset == 0 and page == first
    }
  }

  var found = explore(window, plan).found
  for _ in 1..plan.passes {
    if found.is_complete(plan.limits.cap) or tasks.sleep(pause_between_passes) is not :woke {
      break
    }

    found = recheck(found, plan)
  }

  found
}

// Goes on from what an earlier run found, as if with more passes of that run.
pub fn resume(take earlier: Coverage, plan: Plan) -> Coverage {
  proved require earlier.is_well_divided(plan.fields)
  claim result.window == earlier.window and result.is_well_divided(plan.fields)

  // No earlier run's count is enough to call the whole search complete.
  claim if result.is_accounted_for(plan.limits.cap) {
    search.gave_count(result.window, result.distinct)
  }

  // As in `cover`, each new count and first page is the window's own.
  claim before Coverage.new(judged, count, _, _) {
    if count is some(number) { search.gave_count(judged, number) }
  }

  claim before Coverage.recounted(judged, count) { search.gave_count(judged.window, count) }
  claim before paging.read(paged, first, _) {
    any Search.page(asked, offset, _) returned :found(page) {
      asked == paged and offset == 0 and page == first
    }
  }

  var found = earlier, failed_counts = List<SearchFailed>()
  for pass in 0..plan.passes {
    if pass > 0 and tasks.sleep(pause_between_passes) is not :woke { break }

    count = search.count(found.window) catch e {
      found = found.failed(e, :recount)
      failed_counts.push(e)
      continue
    }

    failed_counts.clear()
    found = update(found, count, plan)
    if is_settled(found, plan.limits.cap) { return found }
  }

  // No pass is left to make up for these, so they turn out to have been needed.
  for failure in failed_counts { found = found.failed(failure) }

  if found.is_complete(plan.limits.cap) { found.failed(old_fields_remain) } else { found }
}

const old_fields_remain = SearchFailed {
  reason: "an instant that was divided by other fields couldn't be read again",
}

// Whether there's nothing to read again in a window, so long as its count stays the same.
fn is_settled(found: Coverage, cap: Int) -> Bool {
  found.is_complete(cap) and not found.has_old_fields()
}

spec fn was_counted(found: Coverage) -> Bool {
  found.count is some(number) and search.gave_count(found.window, number)
}

// What's known of a window before it's read. `seen` are its customers from the first pages of the
// larger windows that it's a piece of, and `earlier` is what an earlier pass or run found there.
type Known { seen: List<Frozen<Customer>> = [], earlier: read Coverage? = none }

fn Known.error(self) -> Text? { @earlier?.error }

// What's known of a piece, given the first page of its window.
fn Known.of_piece(self, piece: Window, first: [Frozen<Customer>]) -> Known {
  var seen = @seen.filter(customer => piece.has(customer.positions))
  seen.append(first.filter(customer => piece.has(customer.positions)))
  Known { seen, earlier: @earlier?.piece(piece) }
}

// Reads everything in a window. A search that fails costs only what was still unread in its own
// window.
fn explore(window: Window, plan: Plan, known: Known = Known {}) -> Findings {
  claim result.found.window == window and result.found.is_well_divided(plan.fields)
  claim before Coverage.new(judged, count, _, _) {
    if count is some(number) { search.gave_count(judged, number) }
  }

  claim if result.found.error is none { was_counted(result.found) }

  findings = read_or_split(window, plan, known) catch e {
    error = errors.kept(known.error(), e)
    Findings { found: Coverage.new(window, none, :pages(Records()), Doubts { error }) }
  }

  findings.finished(known.seen, plan.limits.cap)
}

// Fails only if it can't get the first page.
fn read_or_split(window: Window, plan: Plan, known: Known) -> Findings {
  claim if succeeds {
    result.found.window == window and result.found.is_well_divided(plan.fields)
  }

  claim if succeeds { was_counted(result.found) }

  cap = plan.limits.cap
  pieces = window.pieces(plan.fields)
  first = search.page_at(window, 0, plan.limits)

  // A server that reported a crowd everywhere, and showed nobody, would have us split without end.
  can_split = not pieces.is_empty()
  shows_someone = first.items.any(item => item.is_known_match(window))
  if can_split and shows_someone and first.count >= cap {
    return split(window, first, pieces, plan, known)
  }

  paged = paging.read(window, first, plan.limits, known.error())
  if paged.found.error is not none or paged.found.is_fully_read(cap) { return paged }

  // The service's pages may be smaller than we asked for.
  fits_on_a_page = first.count <= first.items.size

  // Smaller windows are quicker to read, and one that fits on a page can't shift at all.
  if can_split and (shows_someone or paged.found.distinct > 0) and not fits_on_a_page {
    return coverage.combine(paged.found, split(window, first, pieces, plan, known), cap)
  }

  paged
}

fn split(window: Window, first: Page, pieces: [Window], plan: Plan, known: Known) -> Findings {
  proved require window.is_divided_into(pieces, plan.fields)
  claim result.found.window == window and result.found.is_well_divided(plan.fields)
  claim result.found.count == first.count or was_counted(result.found)

  // `cover`'s claim about counts rests on this.
  claim before Coverage.new(judged, given, _, _) {
    if given is some(number) {
      (judged == window and number == first.count) or search.gave_count(judged, number)
    }
  }

  shown = first.items.filter_map(item => Frozen.of(try item.as_customer()))
  var loose_ends = LooseEnds {}
  explored = pieces.map(piece => {
    findings = explore(piece, plan, known.of_piece(piece, shown))
    loose_ends.add(take findings.loose_ends)
    take findings.found
  })

  left_out = flaws_in_no_piece(window, first, explored, loose_ends.strays)
  var count = first.count, doubts = Doubts { left_out }

  // Unlike a creation time, a field can change, and move a customer into a piece that was already
  // read. That leaves the pieces one short, unless a deletion hides it. So an instant's count has
  // to be the same afterward as it was before.
  if window.is_instant() {
    count = search.count(window) catch e {
      doubts.error = errors.kept(known.error(), e)
      first.count
    }

    doubts.was_steady = count == first.count
  }

  Findings { found: Coverage.new(window, count, :pieces(explored), doubts), loose_ends }
}

// A record with no id is in no range of ids, so only the window above can say why it's missing.
fn flaws_in_no_piece(
  window: Window,
  first: Page,
  pieces: [Coverage],
  strays: [BadRecord],
) -> List<Flaw> {
  // This asks whether the pieces were sent every record, kept or not, so fractions count too.
  if pieces.sum(piece => piece.distinct + piece.flaws().size) >= first.count { return [] }

  // A service may put one in a piece all the same, as by taking its id for 0. If it were counted
  // here too, it would stand in for a customer whom the pieces lack.
  var flaws = unplaced_flaws(first.items.filter_map(item => item.as_bad_record()), window, pieces)
  for flaw in unplaced_flaws(strays, window, pieces) {
    if flaws.find(flaw) is some(at) { _ = flaws.remove(at) }
  }

  flaws
}

// The flaws of the bad records that, going by their fields, are in the window and in no piece.
fn unplaced_flaws(records: [BadRecord], window: Window, pieces: [Coverage]) -> List<Flaw> {
  records.filter_map(record => {
    is_in_a_piece = pieces.any(piece => piece.window.has(record.positions))
    if window.has(record.positions) and not is_in_a_piece { some(record.flaw) } else { none }
  })
}

// A window whose count can't be had again keeps its records and its pieces.
fn recheck(take earlier: Coverage, plan: Plan) -> Coverage {
  proved require earlier.is_well_divided(plan.fields)
  claim result.window == earlier.window and result.is_well_divided(plan.fields)
  claim before Coverage.recounted(judged, number) { search.gave_count(judged.window, number) }

  count = search.count(earlier.window) catch e { return earlier.failed(e, :recount) }

  update(earlier, count, plan)
}

// Given a window's new count, rereads the parts that are incomplete or have changed.
fn update(take earlier: Coverage, count: Size, plan: Plan) -> Coverage {
  proved require earlier.is_well_divided(plan.fields)
  claim result.window == earlier.window and result.is_well_divided(plan.fields)
  claim if result.error is none { result.count == count or was_counted(result) }

  // The claims about counts in `cover` and `resume` rest on these.
  claim before Coverage.recounted(judged, number) {
    (judged.window == earlier.window and number == count)
      or search.gave_count(judged.window, number)
  }

  claim before Coverage.new(judged, given, _, _) {
    if given is some(number) {
      (judged == earlier.window and number == count) or search.gave_count(judged, number)
    }
  }

  if earlier.count == count and is_settled(earlier, plan.limits.cap) { return earlier }

  // An instant is reread as a whole, since customers may have moved between its pieces.
  is_by_fields = earlier.window.is_instant() or earlier.old_fields is not none
  if earlier.source is :pieces(_) and not is_by_fields {
    recheck_pieces(earlier, count, plan)
  } else {
    reread(earlier, count, plan)
  }
}

fn recheck_pieces(take earlier: Coverage, count: Size, plan: Plan) -> Coverage {
  proved require earlier.source is :pieces(_) and earlier.is_well_divided(plan.fields)

  window = copy earlier.window
  var pieces = List<Coverage>()
  for piece in take earlier.into_pieces() { pieces.push(recheck(piece, plan)) }
  found = Coverage.new(window, count, :pieces(pieces))

  // The pieces may add up though a signal kept some from being counted again.
  if tasks.is_canceled() and found.is_complete(plan.limits.cap) {
    found.failed(search.stopped)
  } else {
    found
  }
}

fn reread(take earlier: Coverage, count: Size, plan: Plan) -> Coverage {
  // If even its first page fails, there's no second reading.
  later = read_or_split(earlier.window, plan, Known { earlier }) catch e {
    return earlier.recounted(count).failed(e)
  }

  cap = plan.limits.cap
  coverage.combine(earlier, later.finished([], cap), cap).found
}
