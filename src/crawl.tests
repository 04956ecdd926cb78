import random
import ./account { Account }
import ./census { Census }
import ./fake_store { Change, FakeStore, Row, all_time, created_at, is_match, no_answer }
import ./search { BadFlaw, Search }
import ./windows { Span }

const cap = 5

const plan = Plan {
  fields: [
    Field { name: "plan", values: :listed(["free", "team"]) },
    Field { name: "score", values: :numbers(Span { first: 0, last: 3 }) },
  ],
  limits: Limits { cap, page_size: 3 },
  passes: 3,
}

fn crawl_store(take rows: List<Row>, take changes: List<(Int, Change)> = []) -> Coverage {
  var store = FakeStore { cap, rows, changes }
  with Search = edit store { cover(all_time(), plan) }
}

// Customers "0", "1" and so on, all created at one instant, with these plans and scores.
fn imported(values: [(Int, Int)]) -> List<Row> {
  List.filled_by(values.size, at => Row { id: "{at}", positions: [7, values[at].0, values[at].1] })
}

fn ids(found: Coverage) -> List<Text> { found.records().map((id, _) => "{id}").sorted() }

test "crowded dates are split until each window is below the cap" {
  found = crawl_store(created_at([0, 0, 1, 1, 2, 7, 8, 15, 15, 15, 15]))
  expect found.is_complete(cap) and found.distinct == 11
}

test "a crowded instant is split by one field and then the next" {
  found = crawl_store(imported([(0, 0), (0, 0), (0, 1), (0, 2), (0, 3), (0, 3), (1, 0), (1, 3)]))
  expect found.is_complete(cap) and found.distinct == 8
}

test "records that no field tells apart are read up to the cap, and aren't complete" {
  found = crawl_store(imported(List.filled(each(5, 9), (1, 2))))
  expect not found.is_complete(cap) and found.distinct == cap
}

test "a value that isn't among a field's leaves the export incomplete" {
  found = crawl_store(imported([(0, 0), (0, 1), (1, 2), (1, 3), (2, 0)]))
  expect not found.is_complete(cap) and ids(found) == ["0", "1", "2", "3"]
}

test "a failed search loses only those in its own window who hadn't been read" {
  var store = FakeStore { cap, rows: created_at([0, 1, 2, 3, 13, 14]), changes: [(1, no_answer)] }

  found = with Search = edit store { explore(all_time(), plan).found }
  expect not found.is_complete(cap) and ids(found) == ["0", "1", "2", "4", "5"]
}

test "a later pass reads a window whose search failed" {
  found = crawl_store(created_at([0, 1, 2, 13, 14]), [(1, no_answer)])
  expect found.is_complete(cap) and found.distinct == 5
}

test "a window that shifts is split, without waiting for another pass" {
  var store = FakeStore {
    cap,
    rows: created_at([0, 1, 14, 15]),
    changes: [(1, :move_to_front("3"))],
  }

  found = with Search = edit store { explore(all_time(), plan).found }
  expect found.is_complete(cap) and found.distinct == 4
}

test "a window that shifts is split, though the service gives smaller pages than were asked for" {
  var store = FakeStore {
    cap,
    rows: created_at([0, 1, 15]),
    changes: [(1, :move_to_front("2"))],
    largest_page: 2,
  }

  found = with Search = edit store { explore(all_time(), plan).found }
  expect found.is_complete(cap) and found.distinct == 3
}

test "after deletions, only the windows that changed are read again" {
  // Search 1 reads the early half. Then each half loses a customer.
  var store = FakeStore {
    cap,
    rows: created_at([0, 1, 2, 13, 14, 15]),
    changes: [(2, :delete("0")), (2, :delete("5"))],
  }

  found = with Search = edit store { cover(all_time(), plan) }
  expect found.is_complete(cap) and ids(found) == ["1", "2", "3", "4"]
  expect store.searches == 3 + 4  // The second pass counts three windows, and reads one.
}

test "a deletion doesn't hide a customer who moved into a piece that was already read" {
  rows = imported([(0, 0), (0, 0), (0, 0), (1, 0), (1, 0), (1, 0)])
  moment = each(0..16)
  moved = Row { id: "5", positions: [7, 0, 0] }
  found = crawl_store(rows, [(moment, :delete("0")), (moment, :update(moved))])
  expect found.is_complete(cap) and ids(found).has("5")
}

test "a rereading that fails doesn't lose what was read" {
  instant = Window { span: Span { first: 7, last: 7 } }
  var store = FakeStore { cap, rows: created_at(List.filled(9, 7)), changes: [(3, no_answer)] }
  found = with Search = edit store { cover(instant, Plan { ..plan, fields: [], passes: 2 }) }
  expect store.searches == 4 and found.status(cap) == :failed and found.distinct == cap
  expect found.count == 9
}

test "a reading isn't complete once its count has changed, even if it can't be read again" {
  var store = FakeStore {
    cap,
    rows: created_at([0, 1]),
    changes: [(1, :delete("0")), (2, no_answer)],
  }

  found = with Search = edit store { recheck(explore(all_time(), plan).found, plan) }
  expect found.status(cap) == :failed and found.count == 1 and ids(found) == ["0", "1"]
  expect not found.was_steady
}

test "two passes that both fail keep the customers of both, and aren't complete" {
  // Each pass reads one page of three. Search 2 is the second pass's count.
  changes: List<(Int, Change)> = [(1, no_answer), (2, :move_to_front("3")), (4, no_answer)]
  var store = FakeStore { cap, rows: created_at([0, 1, 2, 3]), changes }
  found = with Search = edit store { cover(all_time(), Plan { ..plan, passes: 2 }) }
  expect ids(found) == ["0", "1", "2", "3"] and found.count == 4 and not found.is_complete(cap)
}

test "a count with no records behind it isn't chased" {
  Search.page.answer_next(:found(search.Page { count: 5000, items: [] }))
  expect explore(all_time(), plan).found.status(cap) == :capped
}

test "a crowd isn't chased if none of its records is known to be in the window" {
  blank = BadRecord { flaw: :no_id, likeness: "null", positions: [none, none, none] }
  Search.page.answer_next(:found(Page { count: 5000, items: [:bad(blank)] }))
  expect explore(all_time(), plan).found.status(cap) == :capped
}

test "a window that's only short of a bad record isn't split" {
  var store = FakeStore { cap, rows: created_at([0, 1, 14, 15]) }
  store.rows[each(0..4)].flaw = :no_id
  found = with Search = edit store { explore(all_time(), plan).found }
  expect found.distinct == 3 and found.left_out == [:no_id] and store.searches == 2
}

test "a bad record doesn't make a reading that missed someone the better one" {
  var rows = created_at([0, 1, 2, 3, 12, 13, 14])
  rows[6].flaw = :not_utf8
  var store = FakeStore { cap: 9, rows, changes: [(1, :delete("0")), (1, :delete("1"))] }
  found = with Search = edit store {
    cover(all_time(), Plan { ..plan, limits: Limits { cap: 9, page_size: 3 } })
  }

  expect ids(found) == ["2", "3", "4", "5"]
}

test "a bad record that's in no piece is reported by the window that it leaves short" {
  var rows = imported([(0, 0), (0, 9), (0, 1), (0, 2), (0, 3), (1, 0)])
  rows[1].flaw = :no_id
  rows[4].flaw = each(none, some(Flaw.not_utf8))
  summary = Account.new(crawl_store(rows), plan.fields, cap, Census {}).summary()

  [line] = summary.lines().filter(one => one.contains("no usable id")) else panic("not one line")
  expect line.contains("plan:free): ")
}

test "a rereading that fails doesn't lose why a record was left out" {
  rows: List<Row> = [Row { id: "0", positions: [7], flaw: :no_id }]
  found = crawl_store(rows, [(2, no_answer), (4, no_answer)])
  expect found.left_out == [:no_id] and found.count == 1
}

// Few values are drawn, so that instants get crowded.
type Time = Int where 6 <= it <= 8
type PlanIndex = Int where 0 <= it <= 1
type Score = Int where 0 <= it <= 3
data Drawn { created: Time, plan: PlanIndex, score: Score }

fn Drawn.row(self, id: Str) -> Row { Row { id, positions: [@created, @plan, @score] } }

fn rows_of(drawn: [Drawn]) -> List<Row> { List.filled_by(drawn.size, at => drawn[at].row("{at}")) }

test "a quiet service is exported in full, unless a cap's worth of records are alike" (
  drawn: List<Drawn>,
) {
  rows = rows_of(drawn)
  found = crawl_store(rows)
  expect found.is_complete(cap) == drawn.all(one => drawn.count(other => other == one) < cap)
  if found.is_complete(cap) { expect ids(found) == rows.map(row => row.id).sorted() }
}

// `who` picks one of the first customers.
type Who = Int where 0 <= it <= 11
type SearchNumber = Int where 0 <= it <= 30

type Event =
  | leave(Who)
  | join(Who, Drawn)
  | reorder(Who)
  | edit_fields(Who, PlanIndex, Score)
  | outage

test "whichever searches fail, a pass keeps everyone whom a quiet service sent" (
  drawn: List<Drawn>,
  failing: List<SearchNumber>,
  last_answered: SearchNumber,
) {
  var changes = failing.map(moment => (Int(moment), no_answer))
  for moment in 1..100 { changes.push((last_answered + moment, no_answer)) }

  var store = FakeStore { cap, rows: rows_of(drawn), changes }
  found = with Search = edit store { cover(all_time(), Plan { ..plan, passes: 1 }) }
  expect ids(found) == store.sent_ids.keys().sorted()
}

test "a window whose search fails has the error, and any count that it was given" (
  drawn: List<Drawn>,
  failing: SearchNumber,
) {
  var store = FakeStore { cap, rows: rows_of(drawn), changes: [(failing, no_answer)] }
  found = with Search = edit store { cover(all_time(), Plan { ..plan, passes: 1 }) }
  window = store.history.get(failing)?.asked else return
  was_counted = store.history[..failing].any(earlier => earlier.asked == window)
  count = store.rows.count(row => is_match(row, window))

  account = Account.new(found, plan.fields, cap, Census {})
  failed = account.windows.filter(entry => entry.status is :failed)
  expect not account.complete and failed.size == 1
  expect failed[0].error == "no answer"
  expect failed[0].server_count == if was_counted { some(count) } else { none }
}

type PageSize = Int where 2 <= it <= cap

test "asking for larger pages than the service gives changes nothing" (
  drawn: List<Drawn>,
  reorders: List<(SearchNumber, Who)>,
  largest_page: PageSize,
) {
  changes = reorders.map(((moment, who)) => (Int(moment), Change.move_to_front("{who}")))
  accounts = [Int(largest_page), cap].map(page_size => {
    var store = FakeStore { cap, rows: rows_of(drawn), changes, largest_page }
    found = with Search = edit store {
      cover(all_time(), Plan { ..plan, limits: Limits { cap, page_size } })
    }

    Account.new(found, plan.fields, cap, Census {})
  })

  expect accounts[0] == accounts[1]
}

fn changes_of(
  events: [(SearchNumber, Event)],
  drawn: [Drawn],
  has_newcomers: Bool,
) -> List<(Int, Change)> {
  var changes = List<(Int, Change)>()
  for number, (moment, event) in events {
    change: Change = match event {
      :leave(who) => :delete("{who}")
      :join(index, newcomer) if has_newcomers => :insert(index, newcomer.row("new {number}"))
      :reorder(who) if not has_newcomers => :move_to_front("{who}")
      :edit_fields(who, new_plan, score) if not has_newcomers and who < drawn.size =>
        :update(Drawn { created: drawn[who].created, plan: new_plan, score }.row("{who}"))
      else => no_answer
    }

    changes.push((moment, change))
  }

  changes
}

// Customers come and go while the others stay as they are, or else they leave, move and are edited.
// Counts can't reveal every mix of all of those at once, which blind_spots.tests tries.
test "whoever was there all along is in a complete export" (
  drawn: List<Drawn>,
  events: List<(SearchNumber, Event)>,
  has_newcomers: Bool,
) {
  rows = rows_of(drawn)
  changes = changes_of(events, drawn, has_newcomers)
  departed =
    events.filter_map(((_, event)) => if event is :leave(who) { some("{who}") } else { none })
  found = crawl_store(rows, changes)
  if found.is_complete(cap) {
    exported = ids(found)
    expect rows.all(row => departed.has(row.id) or exported.has(row.id))
  }
}

test "a customer who moves to a piece whose search fails is kept from an earlier first page" {
  rows = imported([(0, 0), (0, 0), (0, 0), (1, 0), (1, 0)])
  moved = Row { id: "0", positions: [7, 1, 0] }

  // Search 0 counts the instant, 1 counts both plans, 2 reads free and 3 reads team.
  var store = FakeStore { cap, rows, changes: [(2, :update(moved)), (3, no_answer)] }
  found = with Search = edit store {
    explore(Window { span: Span { first: 7, last: 7 } }, plan).found
  }

  expect ids(found) == ["0", "1", "2"]
}

fn random_row(edit rng: random.Rng, id: Int) -> Row {
  Row { id: "{id}", positions: [7, rng.below(2), rng.below(4)] }
}

// Changes come in bursts, since it takes several at once for a reading to seem whole.
fn busy_instant(edit rng: random.Rng) -> FakeStore {
  rows = List.filled_by(4 + rng.below(8), id => random_row(edit rng, id))
  var changes = List<(Int, Change)>(), moment = 1
  for number in 0..2 + rng.below(6) {
    if rng.below(2) == 0 { moment += 1 + rng.below(3) }
    who = rng.below(rows.size)
    change: Change = match rng.below(8) {
      0 => :delete("{who}")
      1 => :insert(who, random_row(edit rng, rows.size + number))
      2 => :move_to_front("{who}")
      3..=5 => :update(random_row(edit rng, who))
      else => no_answer
    }

    changes.push((moment, change))
  }

  FakeStore { cap, rows, changes }
}

test "until a divided instant is read in full, it keeps every customer who was sent" (seed: u64) {
  set_time_limit(120s)
  var rng = random.new(seed)
  instant = Window { span: Span { first: 7, last: 7 } }
  for _ in 0..200 {
    var store = busy_instant(edit rng)
    found = with Search = edit store { cover(instant, Plan { ..plan, passes: 1 }) }
    if found.is_fully_read(cap) { continue }

    kept = ids(found)
    expect store.rows.filter(row => store.sent_ids.has(row.id) and not kept.has(row.id)) == []
  }
}

// Every search fails from this one on.
fn stop_at(first_failure: Int) -> List<(Int, Change)> {
  List.filled_by(100, later => (first_failure + later, no_answer))
}

fn resume_store(
  take earlier: Coverage,
  take rows: List<Row>,
  take changes: List<(Int, Change)> = [],
  new_plan: Plan = plan,
) -> Coverage {
  var store = FakeStore { cap: new_plan.limits.cap, rows, changes }
  with Search = edit store { resume(earlier, new_plan) }
}

test "an unchanged count for a complete window stands for its pieces" {
  rows = created_at([0, 1, 2, 13, 14, 15])
  earlier = crawl_store(rows)
  var store = FakeStore { cap, rows }
  found = with Search = edit store { resume(earlier, plan) }
  expect found == earlier and store.searches == 1
}

test "a resume isn't complete without its own count of the whole search" {
  rows = created_at([0, 1, 2, 13, 14, 15])
  found = resume_store(crawl_store(rows), rows, stop_at(0))
  expect found.error == "no answer" and found.distinct == 6
  expect found.into_pieces().all(piece => piece.is_complete(cap))
}

test "a count that fails once doesn't have a complete window paged again" {
  rows = created_at([0, 1, 2, 3])
  earlier = crawl_store(rows)
  var store = FakeStore { cap, rows, changes: [(0, no_answer)] }
  found = with Search = edit store { resume(earlier, plan) }
  expect found.is_complete(cap) and store.searches == 2
}

test "a window that reaches a lower cap is split" {
  rows = created_at([0, 1, 14, 15])
  lower = Plan { ..plan, limits: Limits { cap: 4, page_size: 3 } }
  found = resume_store(crawl_store(rows), rows, [], lower)
  expect found.is_complete(4) and found.into_pieces().map(piece => piece.distinct) == [2, 2]
}

test "however often it's stopped, a last resume gives what one undisturbed run would" (
  drawn: List<Drawn>,
  bad: List<Who>,
  first_stop: SearchNumber,
  later_stops: List<SearchNumber>,
) {
  var rows = rows_of(drawn)
  for who in bad.first_items(2) {
    if who < rows.size { rows[who].flaw = :no_id }
  }

  var found = crawl_store(rows, stop_at(first_stop))
  for stop in later_stops { found = resume_store(found, rows, stop_at(stop)) }
  found = resume_store(found, rows, [], Plan { ..plan, passes: 1 })

  undisturbed = crawl_store(rows)
  expect ids(found) == ids(undisturbed)
  expect Account.new(found, plan.fields, cap, Census {}).windows
    == Account.new(undisturbed, plan.fields, cap, Census {}).windows
}

// With no newcomers, counts have no blind spot, so a window that's read in full has everyone.
test "a resume loses nobody who's still a customer, whatever moves or fails" (
  drawn: List<Drawn>,
  first_stop: SearchNumber,
  events: List<(SearchNumber, Event)>,
  second_stop: SearchNumber,
) {
  rows = rows_of(drawn)
  earlier = crawl_store(rows, stop_at(first_stop))
  changes = changes_of(events, drawn, has_newcomers: false) + stop_at(second_stop)
  var store = FakeStore { cap, rows: rows.reversed(), changes }
  found = with Search = edit store { resume(earlier, plan) }

  had = ids(earlier)
  kept = ids(found)
  expect store.rows.all(row => kept.has(row.id) or not had.has(row.id))
}

// Those with the plan 2 are in no piece of their instant. The scores tell the rest apart.
type AnyPlan = Int where 0 <= it <= 2
type FieldAxis = Int where 1 <= it <= 2
data Member { plan: AnyPlan, flaw: BadFlaw?, blank_axis: FieldAxis? }
type Members = List<Member> where cap <= it.size <= 10

// The earlier export has everyone, and a customer who has since been deleted.
fn resume_instant(members: [Member]) -> Coverage {
  rows = List.filled_by(members.size, at => Row {
    id: "{at}",
    positions: [7, members[at].plan, at % 4],
    flaw: members[at].flaw,
    blank_axis: members[at].blank_axis.map(axis => Size(axis)),
  })

  var store = FakeStore { cap: 99, rows: rows + [Row { id: "deleted", positions: [7, 0, 0] }] }
  roomy = Plan { ..plan, limits: Limits { cap: 99, page_size: 99 } }
  earlier = with Search = edit store {
    explore(Window { span: Span { first: 7, last: 7 } }, roomy).found
  }

  resume_store(earlier, rows)
}

test "no bad record stands in for a customer whom an instant's pieces lack" (members: Members) {
  found = resume_instant(members)
  kept = ids(found)
  for at, member in members { expect kept.has("{at}") == (member.flaw is none) }

  summary = Account.new(found, plan.fields, cap, Census {}).summary()
  if members.all(one => one.plan < 2) {
    // A crowd that shows only bad records, none of them known to be in it, isn't split.
    was_not_split =
      members.count(one => one.flaw is not none) >= cap and summary.contains("it reaches the cap")
    expect was_not_split or (not kept.has("deleted") and not summary.contains("don't add up"))
  } else if members.any(one => one.flaw is none and one.plan == 2) {
    expect summary.contains("don't add up") or members.all(one => one.flaw is none)
  }
}

test "a bad record in no piece counts beside another that's in one" {
  var members = List.filled(6, Member { plan: 0, flaw: none, blank_axis: none })
  members[0] = Member { plan: 2, flaw: :no_id, blank_axis: 1 }
  members[5] = Member { plan: 1, flaw: :no_id, blank_axis: each(none, some(FieldAxis(2))) }
  found = resume_instant(members)
  expect ids(found) == ["1", "2", "3", "4"] and found.flaws() == [:no_id, :no_id]
}

// Some searches are refused, each in its own words. From `end` on, none gets as far as an answer.
data Trouble { refused: List<SearchNumber>, end: SearchNumber, is_signal: Bool }

fn Trouble.store(self, rows: [Row], run: Int) -> FakeStore {
  ending = if @is_signal { search.stopped } else { search.not_tried }

  refusals = @refused.map(
    moment => (Int(moment), Change.fail_with(SearchFailed { reason: "No {run}.{moment}" }))
  )
  endings = List.filled_by(100, later => (@end + later, Change.fail_with(ending)))
  FakeStore { cap, rows: copy rows, changes: refusals + endings }
}

fn errors_of(found: Coverage) -> List<(Window, Text)> {
  var errors = List<(Window, Text)>()
  if found.error is some(reason) { errors.push((found.window, reason)) }
  if found.source is :pieces(pieces) { errors.extend(pieces.flat_map(piece => errors_of(piece))) }
  errors
}

test "a window that's still failing has its latest refusal, or else the error that it had" (
  drawn: List<Drawn>,
  first: Trouble,
  later: [Trouble; 4],
) {
  rows = rows_of(drawn)
  one_pass = Plan { ..plan, passes: 1 }
  var found = with Search = first.store(rows, 0) { cover(all_time(), one_pass) }
  for at, trouble in later {
    had = errors_of(found)
    var store = trouble.store(rows, at + 1)
    found = with Search = edit store {
      if at % 2 == 0 { resume(found, one_pass) } else { recheck(found, one_pass) }
    }

    for (window, error) in errors_of(found) {
      (_, earlier) = had.first_where(one => one.0 == window) else continue
      latest = trouble.refused
        .filter(moment => moment < trouble.end and store.history.get(moment)?.asked == window)
        .max()
      expect error == if latest is some(moment) { "No {at + 1}.{moment}" } else { earlier }
    }
  }
}

test "a resume's last refusal of its count isn't lost to a signal in a later pass" {
  rows = created_at([0, 1, 2, 3])
  earlier = crawl_store(rows, each(List<(Int, Change)>(), stop_at(0)))
  trouble = Trouble { refused: [0, 1], end: 2, is_signal: true }
  found = with Search = trouble.store(rows, 1) { resume(earlier, plan) }
  expect found.error == "No 1.1"
}

test "the summary says that a window can't be split just if a resume doesn't split it" (
  drawn: List<Drawn>,
  stop: SearchNumber,
) {
  rows = rows_of(drawn)
  var store = FakeStore { cap: 9, rows }
  earlier = with Search = edit store {
    cover(all_time(), Plan { ..plan, limits: Limits { cap: 9, page_size: 3 } })
  }

  cut_off = resume_store(earlier, rows, stop_at(stop))
  account = Account.new(cut_off, plan.fields, cap, Census {})
  finished = Account.new(resume_store(cut_off, rows), plan.fields, cap, Census {})
  for entry in account.windows.filter(one => one.status is :capped) {
    was_split = finished.windows.any(
      other => (other.since, other.until, other.filters)
          == (entry.since, entry.until, entry.filters)
        and other.was_split
    )

    [line] = account.summary().lines().filter(one => one.starts_with("Window {entry.number} "))
      else panic("not one line")
    expect line.contains(if was_split { "hasn't been split yet" } else { "can't be split" })
  }
}
