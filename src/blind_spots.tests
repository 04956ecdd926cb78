// Counts can't reveal every loss. These tests show each blind spot that README.md admits, and look
// for others, with customers who come, go, move and are edited all at once.
import random
import ./coverage { Coverage }
import ./crawl { Plan }
import ./fake_store { Change, FakeStore, Row, Snapshot, is_match, no_answer }
import ./search { Limits, Search }
import ./windows { Field, Span, Window }

const cap = 5

const plan = Plan {
  fields: [
    Field { name: "plan", values: :listed(["free", "team"]) },
    Field { name: "score", values: :numbers(Span { first: 0, last: 1 }) },
  ],
  limits: Limits { cap, page_size: 3 },
  passes: 3,
}

const free = 0
const team = 1
const unlisted = 2

fn row(id: Str, plan_index: Int = free) -> Row { Row { id, positions: [7, plan_index, 0] } }

// Why a complete export missed a customer who was there all along.
type Miss = overtook | edited | not_given | unexplained

// Crawls the seconds from 7 to `last`, and explains each miss.
fn misses(rows: [Row], changes: [(Int, Change)], last: Int = 7) -> List<(Text, Miss)> {
  var store = FakeStore { cap, rows: copy rows, changes: copy changes }
  dates = Window { span: Span { first: 7, last } }
  found = with Search = edit store { crawl.cover(dates, plan) }
  if not found.is_complete(cap) { return [] }

  exported = found.records()
  rows
    .filter(one => not exported.has(one.id) and store.history.all(moment => has(moment, one.id)))
    .map(one => (copy one.id, explain(one.id, window_of(one, found), store.history)))
}

fn has(moment: Snapshot, id: Str) -> Bool { moment.rows.any(one => one.id == id) }

// The smallest window of dates that has this customer.
fn window_of(customer: Row, found: Coverage) -> Coverage {
  :pieces(pieces) = found.source else return found
  if found.window.is_instant() { return found }

  piece = pieces.first_where(piece => is_match(customer, piece.window)) else panic("a gap")
  window_of(customer, piece)
}

// This follows rule 5 in NOTES.md. It only looks at the window's own customers, from its first
// search to its last.
fn explain(id: Str, found: Coverage, history: [Snapshot]) -> Miss {
  first = history.find_where(moment => moment.asked == found.window) else return :unexplained
  last = history.find_last_where(moment => moment.asked == found.window) else return :unexplained
  states =
    history[first..last + 1].map(moment => moment.rows.filter(one => is_match(one, found.window)))
  was_divided = found.source is :pieces(_)

  var has_come = false, has_gone = false, miss = Miss.unexplained
  for at in 1..states.size {
    earlier = states[at - 1].map(one => one.id)
    later = states[at].map(one => one.id)
    if later.any(other => not earlier.has(other)) { has_come = true }
    if earlier.any(other => not later.has(other)) { has_gone = true }

    was_at = earlier.find_where(other => other == id) else return :unexplained
    is_at = later.find_where(other => other == id) else return :unexplained
    if earlier[..was_at].any(other => later[is_at..].has(other)) { miss = :overtook }
    if was_divided and states[at - 1][was_at] != states[at][is_at] { miss = :edited }
    if was_divided and states[at][is_at].positions[1] == unlisted { miss = :not_given }
  }

  if has_come and has_gone { miss } else { :unexplained }
}

test "blind spot: a customer moves to a page that was already read" {
  rows = [row("a"), row("b"), row("c"), row("missed")]
  changes: List<(Int, Change)> = [
    (1, :move_to_front("missed")),
    (1, :delete("a")),
    (1, :insert(9, row("new"))),
  ]

  expect misses(rows, changes) == [("missed", :overtook)]
}

test "blind spot: a page's last customer moves behind one who stays put" {
  rows = [row("a"), row("b"), row("c"), row("missed")]
  changes: List<(Int, Change)> = [
    (1, :move("c", 9)),
    (1, :delete("a")),
    (1, :insert(9, row("new"))),
  ]
  expect misses(rows, changes) == [("missed", :overtook)]
}

// Search 0 counts the instant, 1 counts both plans, 2 reads free, 3 reads team and 4 counts again.
test "blind spot: a customer is edited into a piece that was already read" {
  rows = [row("a"), row("b"), row("c", team), row("d", team), row("missed", team)]
  changes: List<(Int, Change)> = [
    (2, :insert(9, row("visitor"))),
    (3, :update(row("missed", free))),
    (3, :delete("visitor")),
  ]

  expect misses(rows, changes) == [("missed", :edited)]
}

test "blind spot: a visitor is counted in place of a customer whose value wasn't given" {
  rows = [row("a"), row("b"), row("c", team), row("d", team), row("missed", unlisted)]
  visit: List<(Int, Change)> = [(1, :insert(9, row("visitor"))), (4, :delete("visitor"))]
  expect misses(rows, visit) == [("missed", :not_given)]
}

// Changes come in bursts, since it takes several between two searches to fool a count.
fn random_misses(edit rng: random.Rng) -> List<(Text, Miss)> {
  seconds = 1 + rng.below(2)
  rows = List.filled_by(4 + rng.below(3 * seconds), at => random_row(edit rng, "{at}", seconds))

  var changes = List<(Int, Change)>(), everyone = copy rows, moment = 0
  for _ in 0..3 + rng.below(5) {
    if moment == 0 or rng.below(2) == 0 { moment += 1 + rng.below(3) }
    someone = copy everyone[rng.below(everyone.size)]
    change: Change = match rng.below(11) {
      0..=2 => :delete(someone.id)
      3..=5 => {
        newcomer = random_row(edit rng, "{everyone.size}", seconds)
        everyone.push(newcomer)
        :insert(rng.below(everyone.size), newcomer)
      }
      6 | 7 => :move(someone.id, rng.below(everyone.size))
      8 | 9 => {
        var edited = random_row(edit rng, someone.id, seconds)
        edited.positions[0] = someone.positions[0]  // A creation time never changes.
        :update(edited)
      }
      else => no_answer
    }

    changes.push((moment, change))
  }

  misses(rows, changes, last: 6 + seconds)
}

fn random_row(edit rng: random.Rng, id: Str, seconds: Int) -> Row {
  plan_index = if rng.below(12) == 0 { unlisted } else { rng.below(2) }
  Row { id, positions: [7 + rng.below(seconds), plan_index, rng.below(2)] }
}

test "a search of busy services finds each blind spot, and no other" {
  set_time_limit(120s)
  var rng = random.new(1), kinds = Set<Miss>()
  for _ in 0..100_000 {
    for (_, miss) in random_misses(edit rng) { kinds.add(miss) }
  }

  expect kinds == Set.of([Miss.overtook, :edited, :not_given])
}

test "nobody is missed outside the blind spots" (seed: u64) {
  var rng = random.new(seed)
  for _ in 0..20 {
    expect random_misses(edit rng).all(((_, miss)) => miss != :unexplained)
  }
}
