// Decides which windows to search, until they cover every customer.
import tasks
import ./coverage { Coverage, Doubts, Findings, LooseEnds, Records }
import ./paging
import ./search { Customer, Flaw, Item, Limits, Page, Search }
import ./windows { Field, Window }

pub type Passes = Int where it >= 1

// The first pass reads everything, and each later one goes back over what didn't match.
pub data Plan { fields: List<Field>, limits: Limits, passes: Passes }

// Gives a burst of changes, or a lagging search index, time to settle.
const pause_between_passes = 2s

pub fn cover(window: Window, plan: Plan) -> Coverage {
  // After any number of passes, the pieces that are kept are those of their windows.
  claim result.window == window and result.is_well_divided(plan.fields)

  // A window is only ever judged against a count that the service gave for that window.
  claim before Coverage.new(judged, count, _, _) {
    if count is some(number) { search.gave_count(judged, number) }
  }

  claim before Coverage.recounted(earlier, count) { search.gave_count(earlier.window, count) }

  // The records that a window starts with are its own first page.
  claim before paging.read(paged, first, _) {
    any Search.page(asked, offset, _) returned :found(page) {
      asked == paged and offset == 0 and page == first
    }
  }

  var found = explore(window, plan).found
  for _ in 1..plan.passes {
    if found.is_complete(plan.limits.cap) or tasks.sleep(pause_between_passes) is not :woke {
      break
    }

    found = recheck(found, plan)
  }

  found
}

// Goes on from what an earlier run found, as if with more passes of that run.
pub fn resume(take earlier: Coverage, plan: Plan) -> Coverage {
  proved require earlier.is_well_divided(plan.fields)
  claim result.window == earlier.window and result.is_well_divided(plan.fields)

  // No earlier run's count is enough to call the whole search complete.
  claim if result.is_accounted_for(plan.limits.cap) {
    search.gave_count(result.window, result.distinct)
  }

  // As in `cover`, each new count and first page is the window's own.
  claim before Coverage.new(judged, count, _, _) {
    if count is some(number) { search.gave_count(judged, number) }
  }

  claim before Coverage.recounted(judged, count) { search.gave_count(judged.window, count) }
  claim before paging.read(paged, first, _) {
    any Search.page(asked, offset, _) returned :found(page) {
      asked == paged and offset == 0 and page == first
    }
  }

  var found = earlier, failure: Text? = none
  for pass in 0..plan.passes {
    if pass > 0 and tasks.sleep(pause_between_passes) is not :woke { break }

    count = search.count(found.window) catch e {
      failure = search.latest_error(failure, e.reason)
      found = found.not_recounted(e.reason)
      continue
    }

    failure = none
    found = update(found, count, plan)
    if is_settled(found, plan.limits.cap) { return found }
  }

  if failure is some(reason) { return found.failed(reason) }
  if not found.is_complete(plan.limits.cap) { return found }
  found.failed("an instant that was divided by other fields couldn't be read again")
}

// Whether there's nothing to read again in a window, so long as its count stays the same.
fn is_settled(found: Coverage, cap: Int) -> Bool {
  found.is_complete(cap) and not found.has_old_fields()
}

spec fn was_counted(found: Coverage) -> Bool {
  found.count is some(number) and search.gave_count(found.window, number)
}

// Reads everything in a window. `seen` are its customers from the first pages of the larger windows
// that it's a piece of. A search that fails costs only what was still unread in its own window.
fn explore(window: Window, plan: Plan, seen: [Frozen<Customer>] = []) -> Findings {
  claim result.found.window == window and result.found.is_well_divided(plan.fields)
  claim before Coverage.new(judged, count, _, _) {
    if count is some(number) { search.gave_count(judged, number) }
  }

  claim if result.found.error is none { was_counted(result.found) }

  findings = read_or_split(window, plan, seen) catch search.SearchFailed(e) {
    Findings { found: Coverage.new(window, none, :pages(Records()), Doubts { error: e.reason }) }
  }

  findings.finished(seen, plan.limits.cap)
}

fn read_or_split(window: Window, plan: Plan, seen: [Frozen<Customer>]) -> Findings {
  claim if succeeds {
    result.found.window == window and result.found.is_well_divided(plan.fields)
  }

  claim if succeeds { was_counted(result.found) }

  cap = plan.limits.cap
  pieces = window.pieces(plan.fields)
  first = search.page_at(window, 0, plan.limits)

  // A server that reported a crowd everywhere, and showed nobody, would have us split without end.
  can_split = not pieces.is_empty()
  shows_someone = first.items.any(item => item.is_in(window) or item.flaw() == :fraction)
  if can_split and shows_someone and first.count >= cap {
    return split(window, first, pieces, plan, seen)
  }

  paged = paging.read(window, first, plan.limits)
  if paged.found.error is not none or paged.found.is_fully_read(cap) { return paged }

  // The service's pages may be smaller than we asked for.
  fits_on_a_page = first.count <= first.items.size

  // Smaller windows are quicker to read, and one that fits on a page can't shift at all.
  if can_split and (shows_someone or paged.found.distinct > 0) and not fits_on_a_page {
    return coverage.combine(paged.found, split(window, first, pieces, plan, seen), cap)
  }

  paged
}

fn split(
  window: Window,
  first: Page,
  pieces: [Window],
  plan: Plan,
  seen: [Frozen<Customer>],
) -> Findings {
  proved require window.is_divided_into(pieces, plan.fields)
  claim result.found.window == window and result.found.is_well_divided(plan.fields)
  claim result.found.count == first.count or was_counted(result.found)

  // `cover`'s claim about counts rests on this.
  claim before Coverage.new(judged, given, _, _) {
    if given is some(number) {
      (judged == window and number == first.count) or search.gave_count(judged, number)
    }
  }

  all_seen = seen + first.items.filter_map(item => Frozen.of(try item.as_customer()))
  var loose_ends = LooseEnds {}
  explored = pieces.map(piece => {
    findings = explore(piece, plan, all_seen.filter(customer => piece.has(customer.positions)))
    loose_ends.add(take findings.loose_ends)
    take findings.found
  })

  left_out = flaws_in_no_piece(window, first, explored, loose_ends.strays)
  found = Coverage.new(window, first.count, :pieces(explored), Doubts { left_out })
  Findings { found: if window.is_instant() { counted_again(found) } else { found }, loose_ends }
}

// Unlike a creation time, a field can change, and move a customer into a piece that was already
// read. That leaves the pieces one short, unless a deletion hides it. So an instant's count has to
// be the same afterward as it was before.
fn counted_again(take instant: Coverage) -> Coverage {
  count = search.count(instant.window) catch e { return instant.failed(e.reason) }
  instant.recounted(count)
}

// A record with no id is in no range of ids, so only the window above can say why it's missing.
fn flaws_in_no_piece(
  window: Window,
  first: Page,
  pieces: [Coverage],
  strays: [Item],
) -> List<Flaw> {
  if pieces.sum(piece => piece.distinct + piece.flaws().size) >= first.count { return [] }

  // A service may put one in a piece all the same, as by taking its id for 0. If it were counted
  // here too, it would stand in for a customer whom the pieces lack.
  var flaws = unplaced_flaws(first.items, window, pieces)
  for flaw in unplaced_flaws(strays, window, pieces) {
    if flaws.find(flaw) is some(at) { _ = flaws.remove(at) }
  }

  flaws
}

// The flaws of the bad records that, going by their fields, are in the window and in no piece.
fn unplaced_flaws(items: [Item], window: Window, pieces: [Coverage]) -> List<Flaw> {
  items.filter_map(item => {
    is_in_a_piece = pieces.any(piece => item.is_in(piece.window))
    if item.is_in(window) and not is_in_a_piece { item.flaw() } else { none }
  })
}

// A window whose count can't be had again keeps its records and its pieces.
fn recheck(take earlier: Coverage, plan: Plan) -> Coverage {
  proved require earlier.is_well_divided(plan.fields)
  claim result.window == earlier.window and result.is_well_divided(plan.fields)
  claim before Coverage.recounted(judged, number) { search.gave_count(judged.window, number) }

  count = search.count(earlier.window) catch search.SearchFailed(e) {
    return earlier.not_recounted(e.reason)
  }

  update(earlier, count, plan)
}

// Given a window's new count, rereads the parts that are incomplete or have changed.
fn update(take earlier: Coverage, count: Size, plan: Plan) -> Coverage {
  proved require earlier.is_well_divided(plan.fields)
  claim result.window == earlier.window and result.is_well_divided(plan.fields)
  claim if result.error is none { result.count == count or was_counted(result) }

  // The claims about counts in `cover` and `resume` rest on these.
  claim before Coverage.recounted(judged, number) {
    (judged.window == earlier.window and number == count)
      or search.gave_count(judged.window, number)
  }

  claim before Coverage.new(judged, given, _, _) {
    if given is some(number) {
      (judged == earlier.window and number == count) or search.gave_count(judged, number)
    }
  }

  cap = plan.limits.cap
  window = copy earlier.window
  if earlier.count == count and is_settled(earlier, cap) { return earlier }

  // An instant is reread as a whole, since customers may have moved between its pieces.
  if earlier.source is :pieces(_) and not window.is_instant() and earlier.old_fields is none {
    var pieces = List<Coverage>()
    for piece in take earlier.into_pieces() { pieces.push(recheck(piece, plan)) }
    found = Coverage.new(window, count, :pieces(pieces))

    // The pieces may add up though a signal kept some from being counted again.
    return if tasks.is_canceled() and found.is_complete(cap) {
      found.failed(search.stopped)
    } else {
      found
    }
  }

  var later = explore(window, plan)

  // If even its first page failed, there's no second reading.
  if later.found.count is none and later.found.error is some(reason) {
    return earlier.recounted(count).failed(reason)
  }

  errors = Map.of_pairs(earlier.errors())
  later.found.reword_errors((failed, reason) => search.latest_error(errors.get(failed), reason))
  coverage.combine(earlier, later, cap).found
}
